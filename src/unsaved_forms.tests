// What becomes of a long form that hasn't been saved, when it's left or its writer signs out.
import test_tabs { BrowserTab, css, role }
import server/scenarios { TestClient, wait }
import ./account { id_of, leader, sign_in_by_form }
import ./invitations { invited }
import ./main { play }
import ./papers { add_paper, delete_draft, submit_paper }
import ./people

with scenarios, test_tabs

type LongForm = new_paper | edited_paper | review | report

// Ann may fill in each of these.
fn address_for(form: LongForm, ann: TestClient, bo: TestClient) -> Text {
  id = add_paper(if form is :review { bo } else { ann }, "Tin")
  if form is :report { submit_paper(ann, id) }
  match form {
    :new_paper => "/papers/new"
    :edited_paper => "/papers/{id}/edit"
    :review => "/papers/{id}/review"
    :report => "/papers/{id}/report"
  }
}

fn begin(form: LongForm, tab: BrowserTab) {
  if form is :review | :report {
    tab.click("Too few samples")
    tab.click("Unclear figures")
    tab.type("Note on Too few samples", "Three cells")
  } else {
    tab.type("Title", "Lead")
    tab.type("Authors in the group", "B")
    tab.click(role(:option, "Bo"))
  }
}

fn is_begun(form: LongForm, tab: BrowserTab) -> Bool {
  if form is :review | :report {
    tab.is_visible("2 weaknesses ticked") and tab.value("Note on Too few samples") == "Three cells"
  } else {
    tab.value("Title") == "Lead" and tab.count(css(".chip")) == 2
  }
}

test "each long form keeps what's in it, however it's left" {
  set_time_limit(3m)
  play(() => {
    (ann, bo, form) = (invited("Ann"), invited("Bo"), each(LongForm.all))
    address = address_for(form, ann, bo)
    var tab = ann.open_tab(address)
    begin(form, tab)
    match each("link", "back", "reload", "weekend") {
      "link" => {
        tab.click("Blind spots")
        tab.visit(address)
      }
      "back" => {
        tab.click("Blind spots")
        tab.back()
      }
      "reload" => tab.reload()
      else => {
        tab.close()
        wait(72h)
        tab = ann.open_tab(address)
      }
    }

    expect is_begun(form, tab)
  })
}

test "what's canceled, withdrawn or removed doesn't come back in its form" {
  set_time_limit(3m)
  play(() => {
    (ann, bo, form) = (invited("Ann"), invited("Bo"), each(LongForm.all))
    address = address_for(form, ann, bo)
    tab = ann.open_tab(address)
    if form is :review | :report {
      tab.click("Unclear novelty")
      tab.click("Save {form.name}")
      tab.visit(address)
    }

    begin(form, tab)
    match form {
      :new_paper | :edited_paper => tab.click("Cancel")
      :review => {
        tab.click("Withdraw")
        tab.click("Withdraw it")
      }
      :report => {
        tab.click("Remove")
        tab.click("Remove it")
      }
    }

    expect tab.address() != address
    tab.visit(address)
    expect tab.is_visible("0 weaknesses ticked") or tab.count(css(".chip")) == 1
    expect not tab.screen().contains("Three cells") and not tab.screen().contains("Lead")
  })
}

table loss_of(form: LongForm) -> Str {
  :new_paper    => "An unsaved new paper"
  :edited_paper => "Unsaved changes to “Tin”"
  :review       => "An unsaved review of “Tin”"
  :report       => "An unsaved referees' report on “Tin”"
}

test "a sign-out names each unsaved form, wherever it was left, and erases it only if told to" {
  set_time_limit(5m)
  play(() => {
    (ann, bo, form) = (invited("Ann"), invited("Bo"), each(LongForm.all))
    address = address_for(form, ann, bo)
    tab = ann.open_tab(address)
    begin(form, tab)
    var here = tab
    match each("form", "link", "reload", "link and reload", "other tab") {
      "form" => {}
      "link" => tab.click("Papers")
      "reload" => tab.reload()
      "link and reload" => {
        tab.click("Papers")
        tab.reload()
      }
      else => here = ann.open_tab("/account")
    }

    here.click("Sign out")
    expect here.texts(css("dialog[open] li")) == [loss_of(form)]
    here.click("Stay signed in")
    if tab.address() != address { tab.back() }
    expect is_begun(form, tab)

    here.click("Sign out")
    here.click("Erase and sign out")
    sign_in_by_form(here, "Ann", "a-password")
    here.visit(address)
    expect here.is_visible("0 weaknesses ticked") or here.count(css(".chip")) == 1
    expect not here.screen().contains("Three cells") and not here.screen().contains("Lead")
  })
}

test "a sign-out doesn't ask about a form that has nothing unsaved" {
  set_time_limit(3m)
  play(() => {
    (ann, bo, form) = (invited("Ann"), invited("Bo"), each(LongForm.all))
    tab = ann.open_tab(address_for(form, ann, bo))
    match each("untouched", "undone", "saved") {
      "untouched" => {}
      "undone" if form is :review | :report => for _ in 0..2 { tab.click("Too few samples") }
      "undone" => for journal in ["Joule", ""] { tab.type("Journal", journal) }
      else => {
        begin(form, tab)
        tab.click(css("form footer .primary"))
      }
    }

    tab.click("Sign out")
    expect tab.is_visible("Welcome back")
  })
}

test "a sign-out lists all that's unsaved, even in an outage" {
  play(() => {
    (ann, bo) = (invited("Ann"), invited("Bo"))
    tab = ann.open_tab("/papers/new")
    begin(:new_paper, tab)
    tab.visit(address_for(:review, ann, bo) + each("", "/"))
    begin(:review, tab)
    tab.set_network(:offline)
    tab.click("Save review")
    wait(2m)
    tab.click("Sign out")
    expect tab.texts(css("dialog[open] li")).sorted()
      == ["An unsaved new paper", "An unsaved review of a paper"]
  })
}

test "a review that's saved while the question is open is no longer said to be lost" {
  play(() => {
    (ann, bo) = (invited("Ann"), invited("Bo"))
    tab = ann.open_tab(address_for(:review, ann, bo))
    begin(:review, tab)
    tab.set_network(:late_request(10s))
    tab.click("Save review")
    tab.click("Sign out")
    expect tab.has_text(css("dialog[open] li"), "An unsaved review")
    wait(20s)
    expect tab.texts(css("dialog[open] li"))
      == ["Nothing, since it has just been saved or discarded"]
  })
}

test "a reviewer is asked before a sign-out erases his review, but not once it's saved" {
  play(() => {
    address = "/papers/{add_paper(invited("Ann"), "Tin")}/review"
    tab = invited("Ed").open_tab(address)
    remarks = "Anything else for the authors"
    tab.click("Too few samples")
    tab.type(remarks, "Three cells")
    tab.click("Foresight")
    tab.click("Sign out")
    expect tab.texts(css("dialog[open] li")) == ["An unsaved review of “Tin”"]
    tab.click("Stay signed in")
    tab.visit(address)
    expect tab.is_checked("Too few samples") and tab.value(remarks) == "Three cells"

    tab.click("Sign out")
    tab.click("Erase and sign out")
    sign_in_by_form(tab, "Ed", "a-password")
    tab.visit(address)
    expect tab.is_visible("0 weaknesses ticked") and tab.value(remarks) == ""

    tab.click("Unclear figures")
    tab.click("Save review")
    tab.click("Sign out")
    expect tab.is_visible("Welcome back")
  })
}

test "a review that's half written outlasts the end of a session" {
  play(() => {
    (ann, bo) = (invited("Ann"), invited("Bo"))
    (tab, ann_id) = (ann.open_tab(address_for(:review, ann, bo)), id_of(ann))
    begin(:review, tab)
    for has_left in [true, false] { leader().send(Server.people.set_has_left(ann_id, has_left)) }
    wait(1m)
    if each(true, false) { tab.reload() }
    sign_in_by_form(tab, "Ann", "a-password")
    expect is_begun(:review, tab)
  })
}

test "a reviewer can still copy their notes if the draft is deleted" {
  play(() => {
    (ann, bo) = (invited("Ann"), invited("Bo"))
    id = add_paper(bo, "Tin")
    tab = ann.open_tab("/papers/{id}/review")
    begin(:review, tab)
    delete_draft(bo, id)
    wait(5s)
    expect tab.has_text(css("h1"), "no such paper") and tab.screen().contains("Three cells")
  })
}

test "whatever stops a checklist is marked at a field that's in sight" {
  set_time_limit(3m)
  play(() => {
    (ann, bo, form) = (invited("Ann"), invited("Bo"), each(LongForm.review, LongForm.report))
    address = address_for(form, ann, bo)
    tab = ann.open_tab(address)
    (note_size, remarks_size) = (each(1_000, 1_001), each(10_000, 10_001))
    tab.paste(css(".checklist > div > label textarea"), "é".repeat(remarks_size))
    tab.click("Unclear figures")
    tab.paste("Note on Unclear figures", "é".repeat(note_size))
    if each(true, false) { tab.click("Unclear figures") }
    tab.click("Save {form.name}")
    too_long = [note_size > 1_000, remarks_size > 10_000].count(it => it)
    expect tab.count(css("textarea[aria-invalid=true]")) == too_long
    expect (tab.address() == address) == (too_long > 0)
  })
}
