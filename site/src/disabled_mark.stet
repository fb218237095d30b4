// Goes after the name of a guest, and shows only if their account is disabled.

pub view DisabledMark(is_disabled: Bool) {
  if is_disabled { " " <span class="badge danger">"Account disabled"</span> }
}
