// What the tests share. A scene starts on Monday, March 1, 2027, just after 09:00 UTC.
import calls { Edit, Seen }
import test_tabs { BrowserTab, open_blank_tab }
import time
import server/scenarios { Checkpoint, TestClient, checkpoint, last_as_reply, set_peer, wait }
import ../share/schedule { Answer }
import ./account { joined, signed_in }
import ./answers { TimeId }
import ./attending
import ./canceling
import ./closing
import ./decisions { Plan }
import ./moving
import ./people { id_of }
import ./poll_page { PollPage }
import ./polls { Invitee, Proposal }
import ./ranking { Candidate }
import ./topic { Details }
import ./organizing

// A time in March 2027, in UTC.
pub fn march(day: Int, hour: Int, minute: Int = 0) -> Moment {
  first = time.Date { year: 2027, month: 3, day: 1 }.start_of_day()
  first + (day - 1) * 24h + hour * 1h + minute * 1m
}

pub data Member { id: Text, client: TestClient }

pub fn member(name: Str) -> Member {
  client = joined(name)
  Member { id: id_of(signed_in("admin"), name), client }
}

pub fn Member.set_disabled(self, is_disabled: Bool) {
  signed_in("admin").send(Server.people.set_disabled(@id, is_disabled))
}

pub fn Member.rename(self, name: Str) {
  _ = @client.send(Server.account.rename(Edit.of(@client.send(Server.account.my_name()), name)))
}

// A poll for an hour's meeting, which the organizer has to attend.
pub fn proposal_for(
  subject: Str,
  starts: [Moment],
  required: [Member] = [],
  optional: [Member] = [],
) -> Proposal {
  invitees = required.map(it => Invitee { user_id: it.id, is_required: true })
    + optional.map(it => Invitee { user_id: it.id, is_required: false })
  Proposal {
    details: Details { subject },
    minutes: 60,
    starts,
    is_organizer_required: true,
    invitees,
  }
}

pub fn Member.create(self, proposal: Proposal) -> Text {
  @client.send(Server.polls.create(proposal))
}

pub fn Member.start_poll(
  self,
  subject: Str,
  starts: [Moment],
  required: [Member] = [],
  optional: [Member] = [],
) -> Text {
  @create(proposal_for(subject, starts, required, optional))
}

pub fn Member.page(self, id: Str) -> PollPage { @client.send(Server.poll_page.get(id)) }

pub fn Member.time(self, id: Str, start: Moment) -> Candidate {
  @page(id).times.first_where(it => it.plan.start == start) else panic("the poll has no such time")
}

pub fn Member.answer(self, poll_id: Str, start: Moment, answer: Answer) {
  @client.send(Server.answers.set(TimeId { poll_id, start }, answer))
}

// A time's verdict and everyone's answers, as in "waiting: yes, -, (yes)". The organizer's is
// first, and one that's suspended is in parentheses.
pub fn Member.replies(self, id: Str, start: Moment) -> Text {
  shown = @time(id, start)
  words = shown.turnout.replies.map(reply => {
    word = reply.answer?.name else "-"
    if reply.is_suspended { "({word})" } else { "{word}" }
  })

  "{shown.verdict.name}: {words.join(", ")}"
}

// As in "Hiring: last_workable_time", where a poll that isn't named is "hidden".
pub fn warnings_in(plan: Plan) -> List<Text> {
  plan.warnings.map(it => "{it.poll?.subject else "hidden"}: {it.loss.name}")
}

// A poll in which everyone is required, and has said yes to every time.
pub fn Member.agreed_poll(self, subject: Str, starts: [Moment], guests: [Member]) -> Text {
  id = @start_poll(subject, starts, required: guests)
  for guest in guests {
    for start in starts { guest.answer(id, start, :yes) }
  }

  id
}

pub fn Member.close(self, id: Str, start: Moment) {
  @client.send(Server.closing.close(Seen.of(@time(id, start).plan)))
}

pub fn Member.cancel(self, id: Str) {
  @client.send(Server.canceling.cancel(Seen.of(@page(id).stage)))
}

pub fn Member.reopen(self, id: Str) { @client.send(Server.canceling.reopen(id)) }
pub fn Member.delete(self, id: Str) { @client.send(Server.canceling.delete(id)) }

// Books an hour's meeting, for which everyone has said yes.
pub fn Member.book(
  self,
  subject: Str,
  start: Moment,
  required: [Member] = [],
  optional: [Member] = [],
) -> Text {
  id = @start_poll(subject, [start], required, optional)
  for guest in required + optional { guest.answer(id, start, :yes) }
  @close(id, start)
  id
}

// The names of those who are booked for a poll's meeting, as in "Ann, Bo".
pub fn Member.coming(self, id: Str) -> Text {
  page = @page(id)
  page.guests.filter(it => page.booking?.attendees.has(it.id) == true).map(it => it.name).join(", ")
}

pub fn Member.add_time(self, id: Str, start: Moment) {
  @client.send(Server.organizing.add_time(id, start))
}

pub fn Member.remove_time(self, id: Str, start: Moment) {
  @client.send(Server.organizing.remove_time(id, start))
}

pub fn Member.invite(self, id: Str, guest: Member, is_required: Bool = false) {
  @client.send(Server.organizing.invite(id, Invitee { user_id: guest.id, is_required }))
}

pub fn Member.set_required(self, id: Str, guest: Member, is_required: Bool) {
  @client.send(Server.organizing.set_required(id, Invitee { user_id: guest.id, is_required }))
}

pub fn Member.remove(self, id: Str, guest: Member) {
  @client.send(Server.organizing.remove_guest(id, guest.id))
}

pub fn Member.plan_to_join(self, id: Str) -> Plan {
  @page(id).joining else panic("they aren't offered a way to join")
}

pub fn Member.join(self, id: Str) {
  @client.send(Server.attending.join(Seen.of(@plan_to_join(id))))
}

pub fn Member.decline(self, id: Str) {
  @client.send(Server.attending.decline(Seen.of(@page(id).stage)))
}

pub fn Member.drop_out(self, id: Str) {
  @client.send(Server.attending.drop_out(Seen.of(@page(id).stage)))
}

// Starts a search for a new time for a meeting, and adds these times to it.
pub fn Member.search(self, id: Str, starts: [Moment] = []) {
  @client.send(Server.moving.start_search(id))
  for start in starts { @add_time(id, start) }
}

pub fn Member.move(self, id: Str, start: Moment) {
  @client.send(Server.moving.move(Seen.of(@time(id, start).plan)))
}

pub fn Member.keep_time(self, id: Str) {
  @client.send(Server.moving.keep_time(Seen.of(@page(id).stage)))
}

pub fn Member.save_details(self, id: Str, details: Details) {
  _ = @client.send(Server.organizing.update_details(id, Edit.of(@page(id).details, details)))
}

pub fn Member.open_poll(self, id: Str) -> BrowserTab { @client.open_tab("/polls/{id}") }

pub fn Member.open_in_zone(self, address: Str, zone: Str) -> BrowserTab {
  @client.open_tab("/", browser: zone).close()  // This signs that browser in.
  tab = open_blank_tab(browser: zone)
  tab.set_time_zone(zone)
  tab.visit(address)
  tab
}

pub fn invite_by_name(tab: BrowserTab, typed: Str) {
  tab.type("Invite someone", typed)
  tab.press_in("Invite someone", "enter")
}

// The matches take a second to come, even if Enter asks for them again.
pub fn enter_before_matches(tab: BrowserTab, typed: Str) {
  search = "\"typed\":\"{typed}\""
  tab.set_network(:late_reply(1s), only: search)
  tab.type("Invite someone", typed)
  tab.set_network(:late_reply(1s), only: search, optional: true)
  tab.press_in("Invite someone", "enter")
  tab.set_network(:ok)
}

// ## Mail

// Waits until all the mail so far has been sent, if the relay is up.
pub fn let_mail_go() { wait(10s) }

// The first line of each.
pub fn mail_to(name: Str, since: Checkpoint) -> List<Text> {
  let_mail_go()
  since.outgoing_calls("MAIL {name}@example.com")
    .map(call => Text(last_as_reply([call]).body.lines()[0]))
}

// What comes after this checkpoint is news.
pub fn once_mail_has_gone() -> Checkpoint {
  let_mail_go()
  checkpoint()
}

// Runs `act` before any mail can go. Returns a checkpoint from just before it does.
pub fn in_an_outage(act: fn(), may_mail_nobody: Bool = false) -> Checkpoint {
  set_peer("smtp", :down, optional: may_mail_nobody)
  act()
  wait(2s)
  since = checkpoint()
  set_peer("smtp", :ok)
  wait(1m)
  since
}
