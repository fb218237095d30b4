import calls { Edit }
import test_tabs { BrowserTab, css }
import unicode
import server/scenarios { anonymous, checkpoint, wait }
import ./account
import ./account { mailed_code, signed_in }
import ./helpers {
  Member, enter_before_matches, invite_by_name, let_mail_go, march, member, once_mail_has_gone,
}
import ./main { play }
import ./people
import ./people { id_of }

with scenarios

test "people are found by part of their name, unless they've been disabled" {
  play(() => {
    (ann, joanna, _, admin) =
      (member("Ann"), member("Joanna"), member("Hannah"), signed_in("admin"))
    searching = Server.directory.search(" ANN")
    expect ann.client.send(searching).map(it => it.name) == ["Hannah", "Joanna"]

    admin.send(Server.people.set_disabled(joanna.id, true))
    expect ann.client.send(searching).map(it => it.name) == ["Hannah"]
    expect ann.start_poll("Budget", [march(2, 12)], required: [joanna]) fails e
      and e.message.contains("doesn't have an account")
  })
}

test "a guest whose invitation to the site is withdrawn isn't left without a name" with test_tabs {
  play(() => {
    (ann, admin) = (member("Ann"), signed_in("admin"))
    admin.send(Server.people.invite("Bo", "bo@example.com", :member))
    bo = Member { id: id_of(admin, "bo"), client: anonymous() }
    id = ann.start_poll("Budget", [march(2, 12)], required: [copy bo])
    admin.send(Server.people.withdraw(bo.id))

    tab = ann.open_poll(id)
    expect tab.texts(css(".standing")) == ["Waiting for (deleted account)"]
    for label in ["Edit", "Remove (deleted account)", "Remove"] { tab.click(label) }
    expect ann.page(id).guests.map(it => it.name) == ["Ann"]
  })
}

test "typing someone's whole name and Enter invites that person" with test_tabs {
  play(() => {
    (ann, cy, _, _) = (member("Ann"), member("Cy"), member("Abbott"), member("Bo"))
    id = ann.start_poll("Layoffs", [march(2, 12)], required: [cy])
    invite_by_name(ann.client.open_tab("/polls/{id}/edit"), "Bo")
    expect ann.page(id).guests.map(it => it.name) == ["Ann", "Cy", "Bo"]
  })
}

// That's every name of up to four of these letters, so a short one is part of too many to list.
test "everyone is the first match for their own name" {
  var names: List<Text> = [""], contacts = List<Contact>()
  for _ in 0..4 {
    names = names.flat_map(name => ["a", "á", "B"].map(letter => name + letter))
    contacts.append(names.map(name => Contact { id: name, name }))
  }

  for contact in contacts {
    expect matches(contacts, " {contact.name.lower_ascii()}").first() == contact
  }

  spaced = Contact { id: "1", name: "Ann\u{a0}Lee" }
  expect matches([spaced], "Ann Lee") == [spaced]
}

test "nobody can take someone else's name, even in capitals" {
  play(() => {
    (_, admin, since) = (member("Ann"), signed_in("admin"), checkpoint())
    expect admin.send(Server.people.invite("ann", "bo@example.com", :member)) fails e
      and e.message.contains("already has that name")

    anonymous().send(Server.account.join("ANN ", "mal@example.com", "a-password", none))
    code = mailed_code("mal", since)
    expect anonymous()
        .send(Server.account.join("ANN ", "mal@example.com", "a-password", code)) fails e
      and e.message.contains("already has that name")
    anonymous().send(Server.account.join("Ann M.", "mal@example.com", "a-password", code))
  })
}

test "nobody can take someone else's name by adding a space that doesn't show" {
  play(() => {
    (ann, mal) = (member("Ann"), member("Mal"))
    _ = ann.client.send(Server.account.rename(Edit.of("Ann", "Ann Lee")))
    expect mal.client.send(Server.account.rename(Edit.of("Mal", "Ann  Lee"))) fails e
      and e.message.contains("already has that name")
  })
}

test "someone changes their name, but not to one that's taken" with test_tabs {
  play(() => {
    (ann, tab) = (member("Ann"), signed_in("admin").open_tab("/account"))
    for name in ["Zoe", "Ann"] {
      tab.type("The name that others find you by", name)
      tab.click("Change name")
    }

    expect tab.has_text(css("main"), "already has that name")
    expect ann.client.send(Server.directory.search("")).map(it => it.name) == ["Zoe"]
  })
}

// ## Typing a name, and Enter

test "the name of someone who is already in the poll doesn't invite the next match" with test_tabs {
  play(() => {
    (ann, _, dan, _) = (member("Ann"), member("Joanna"), member("Dan"), member("Jordan"))
    id = ann.start_poll("Layoffs", [march(2, 12)], required: [dan])
    (tab, since) = (ann.client.open_tab("/polls/{id}/edit"), once_mail_has_gone())
    for (typed, name) in [(" dan", "Dan"), ("Ann", "Ann")] {
      invite_by_name(tab, typed)
      expect ann.page(id).guests.map(it => it.name) == ["Ann", "Dan"]
      expect tab.is_visible("{name} is already in the poll.")
    }

    let_mail_go()
    expect since.outgoing_calls("MAIL").is_empty()

    tab.type("Invite someone", "Dan")
    tab.click(css("[role=option]", text: "Jordan"))
    invite_by_name(tab, "Joa")
    expect ann.page(id).guests.map(it => it.name) == ["Ann", "Dan", "Jordan", "Joanna"]
  })
}

test "the name of a disabled member who isn't in the poll is only part of someone else's"
    with test_tabs {
  play(() => {
    (ann, bo, dan, _) = (member("Ann"), member("Bo"), member("Dan"), member("Jordan"))
    dan.set_disabled(true)
    id = ann.start_poll("Budget", [march(2, 12)], required: [bo])
    invite_by_name(ann.client.open_tab("/polls/{id}/edit"), "Dan")
    expect ann.page(id).guests.map(it => it.name) == ["Ann", "Bo", "Jordan"]
  })
}

type Screen = new_poll | editor | meetings_editor

// Ann's poll has Dan Lee, and Éva, who has since been disabled. Each name is part of an outsider's.
fn open_picker(screen: Screen) -> BrowserTab {
  (ann, dan, eva, noon) = (member("Ann"), member("Dan"), member("Eva"), march(2, 12))
  dan.rename("Dan Lee")
  eva.rename("Éva")
  for i, name in ["Joanna", "Jordan Lee", "Maéva", "Ed", "Ahmed"] { member("m{i}").rename(name) }

  if screen == :new_poll {
    tab = ann.client.open_tab("/new")
    for name in ["Dan Lee", "Éva"] { invite_by_name(tab, name) }
    eva.set_disabled(true)
    return tab
  }

  id = ann.start_poll("Layoffs", [noon], optional: [dan, copy eva])
  if screen == :meetings_editor { ann.close(id, noon) }
  eva.set_disabled(true)
  ann.client.open_tab("/polls/{id}/edit")
}

// The guests who have been added to the first three.
fn added(tab: BrowserTab) -> List<Text> { tab.texts(css(".guests .name"))[3..] }

fn spellings(name: Str) -> List<Text> {
  spaced = " {name.replace(" ", " \u{a0}")} "
  [name, unicode.upper(name), unicode.lower(spaced), unicode.nfd(name)]
}

// What happens between the typing and Enter, short of choosing someone.
type Distraction = nothing | pointer_over_list | arrow_before_last_letter | list_closed

fn Distraction.type_and_enter(self, tab: BrowserTab, typed: Str) {
  if self == :arrow_before_last_letter {
    tab.type("Invite someone", "a")
    tab.press_in("Invite someone", "down")
  }

  tab.type("Invite someone", typed)
  if self == :pointer_over_list { tab.hover(css("[role=option]:last-child")) }
  if self == :list_closed { tab.press_in("Invite someone", "escape") }
  tab.press_in("Invite someone", "enter")
}

test "Enter on the whole name of anyone in the poll invites nobody, and says why" with test_tabs {
  set_time_limit(2m)
  (screen, distraction) = (each(Screen.all), each(Distraction.all))
  play(() => {
    tab = open_picker(screen)
    for way in 0..4 {
      for name in ["Ann", "Dan Lee", "Éva"] {
        distraction.type_and_enter(tab, spellings(name)[way])
        expect added(tab).is_empty()
        newest_toast = tab.texts(css("[data-kind]")).first()
        expect newest_toast == "{name} is already in the poll. ×"
      }
    }

    tab.type("Invite someone", "Dan Lee")
    for key in ["enter", "down", "enter"] { tab.press_in("Invite someone", key) }
    expect added(tab) == ["Jordan Lee"]
  })
}

test "Enter on a name that a guest has taken since a new poll was begun invites nobody"
    with test_tabs {
  play(() => {
    (ann, bo, _, _) = (member("Ann"), member("Bo"), member("Jordan"), member("Joanna"))
    tab = ann.client.open_tab("/new")
    invite_by_name(tab, "Bo")
    bo.rename("Dan")
    ann.rename("Anna")
    wait(3s)
    for typed in ["Dan", "Anna"] { invite_by_name(tab, typed) }
    expect tab.texts(css(".guests .name")) == ["Anna (you)", "Bo"]
  })
}

// What she does after Enter, while the matches may still be on their way.
type Meanwhile = nothing | enter_again | leave_field | retype

test "Enter invites whoever is named, once and however late, and a part only if it's on offer"
    with test_tabs {
  set_time_limit(2m)
  (screen, is_late, meanwhile) = (each(Screen.all), each(false, true), each(Meanwhile.all))
  play(() => {
    tab = open_picker(screen)
    var due = List<Text>()

    // Each has the first person whom it offers, and whether that's their whole name.
    for (typed, first, is_whole) in [
      (" ED", "Ed", true),
      ("Jord", "Jordan Lee", false),
      ("maéva", "Maéva", true),
    ] {
      if is_late { enter_before_matches(tab, typed) } else { invite_by_name(tab, typed) }
      match meanwhile {
        :nothing => {}
        :enter_again => tab.press_in("Invite someone", "enter")
        :leave_field => tab.press_in("Invite someone", "tab")
        :retype => tab.type("Invite someone", "Joanna")
      }

      wait(2s)
      is_invited = not is_late or (is_whole and meanwhile != :retype)
      if is_invited { due.push(first) }
      expect added(tab) == due
      left = if meanwhile == :retype { "Joanna" } else if is_invited { "" } else { typed }
      expect tab.value("Invite someone") == left
    }
  })
}

test "Enter on a whole name invites that person, even if the editor is left before the matches"
    with test_tabs {
  play(() => {
    (ann, cy, _) = (member("Ann"), member("Cy"), member("Zed"))
    id = ann.start_poll("Budget", [march(2, 12)], required: [cy])
    tab = ann.client.open_tab("/polls/{id}/edit")
    enter_before_matches(tab, "Zed")
    tab.click("Back to the poll")
    expect tab.address() == "/polls/{id}" and ann.page(id).guests.size == 2

    wait(2s)
    expect ann.page(id).guests.map(it => it.name) == ["Ann", "Cy", "Zed"]
  })
}
