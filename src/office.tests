// A busy week, which the page's tests and screenshots start from.
import ./helpers { Member, march, member, proposal_for }
import ./polls { Proposal }
import ./topic { Details }

pub data Office {
  ann: Member,
  bo: Member,
  cy: Member,
  di: Member,
  budget: Text,   // Ann's, for which Bo is required, and Cy and Di are optional
  hiring: Text,   // Cy's, which needs Bo, and has only Tuesday at 14:30 left
  offsite: Text,  // Di's, which needs Ann and Bo, who haven't answered
  review: Text,   // Bo's, which has booked him and Di for Wednesday at 10:00
}

pub fn busy_week() -> Office {
  (ann, bo, cy, di) = (member("Ann"), member("Bo"), member("Cy"), member("Di"))
  budget = start_budget(ann, bo, cy, di)

  hiring = cy.agreed_poll("Hiring panel", [march(2, 14, 30), march(4, 11)], [copy bo])
  bo.answer(hiring, march(4, 11), :no)
  offsite = di.start_poll("Offsite planning", [march(5, 13), march(8, 10)], [copy ann, copy bo])
  review = bo.agreed_poll("Design review", [march(3, 10)], [copy di])
  bo.close(review, march(3, 10))
  Office { ann, bo, cy, di, budget, hiring, offsite, review }
}

//             Ann  Bo               Cy            Di
// Tue 14:00   yes  yes              yes           if necessary
// Wed 10:00   yes  yes (suspended)  no            yes (suspended)
// Thu 15:00   yes  if necessary     yes           -
// Fri 09:00   yes  -                if necessary  -
fn start_budget(ann: Member, bo: Member, cy: Member, di: Member) -> Text {
  (tue, wed, thu, fri) = (march(2, 14), march(3, 10), march(4, 15), march(5, 9))
  details = Details { subject: "Q2 budget", place: "Room 4", note: "Bring your team's forecast." }
  asked = proposal_for("Budget", [fri, tue, thu, wed], [copy bo], [copy cy, copy di])
  id = ann.create(Proposal { ..asked, details })
  for start in [tue, wed] { bo.answer(id, start, :yes) }
  bo.answer(id, thu, :if_necessary)
  for start in [tue, thu] { cy.answer(id, start, :yes) }
  cy.answer(id, wed, :no)
  cy.answer(id, fri, :if_necessary)
  di.answer(id, tue, :if_necessary)
  di.answer(id, wed, :yes)
  id
}
