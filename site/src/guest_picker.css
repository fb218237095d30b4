.guests { display: grid; gap: 0.5rem; margin: 0; padding: 0 }
.guests li { display: flex; align-items: center; gap: 0.5rem; margin: 0 }
.guests .segmented { flex: none }
.guests .icon:disabled { visibility: hidden }
.name { flex: 1; min-width: 0; overflow-wrap: anywhere }
