// The fields that say what a poll is about.
import editing { Draft }
import ../../src/topic { Details }
import ./layout { Field }

pub view DetailsFields(edit details: Draft<Details>) {
  <hgroup><h2>"What"</h2><p>"Only the people you invite can see this."</p></hgroup>
  <Field label="Subject" value={edit @details.subject} required/>
  <Field label="Place or link" value={edit @details.place}/>
  <div><label>"Note" <textarea value={edit @details.note}></textarea></label></div>
}
