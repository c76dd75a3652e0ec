// Names that would mislead whoever reads them.
import test_tabs { css, open_tab }
import server/scenarios { checkpoint, wait }
import ../account
import ../main { play }
import ../newsroom { newsroom }

with scenarios, test_tabs

const reorders =
  "That name has a hidden character that changes the direction of text. Type it again without it."

test "a person's name can't turn text around or be blank, however it's set" {
  (name, why) = each(("Ada\u{202e}", reorders), ("\u{2800}", "Enter a name."))
  play(() => {
    desk = newsroom()
    own = desk.ada.open_tab("/account")
    own.type("Your name", name)
    own.click("Save name")
    expect own.is_visible(why) and desk.ada.send(Server.account.me()).name == "ada"

    since = checkpoint()
    visitor = open_tab("/", browser: "visitor")
    visitor.click("Create an account")
    visitor.type("Email", "di@example.com")
    visitor.type("Name", name)
    visitor.type("Password", "a-password")
    visitor.click("Join")
    expect visitor.texts(css(".field-error")) == [why]

    office = desk.eve.open_tab("/people")
    office.click("Invite someone")
    office.type("Their name", name)
    office.type("Their email", "di@example.com")
    office.click("Invite")
    expect office.texts(css(".field-error")) == [why]
    wait(30s)
    expect since.outgoing_calls("MAIL di@example.com").is_empty()
  })
}

test "a helper's name can't be turned around, or be taken or blank but for U+2800" {
  (name, why) = each(
    ("\u{202e}tcaeR", reorders),
    ("React\u{2800}", "There's already a helper with that name."),
    ("\u{2800}", "Enter a name."),
  )
  play(() => {
    desk = newsroom()
    tab = desk.eve.open_tab("/catalog?tab=helpers")
    tab.click("Add a helper")
    tab.type("Name", name)
    tab.type("Size", "40")
    tab.click("Save")
    expect tab.texts(css(".field-error")) == [why] and desk.website().catalog.helpers.size == 2
  })
}

test "a Hebrew name is accepted, and so are a Persian one with U+200C and a colleague's" {
  name = each("עדה", "علی\u{200c}رضا", "bo")
  play(() => {
    desk = newsroom()
    tab = desk.ada.open_tab("/account")
    tab.type("Your name", name)
    tab.click("Save name")
    expect desk.ada.send(Server.account.me()).name == name

    // Its direction is kept from the rest of each line.
    tab.visit("/requests/{desk.place(desk.ada, "Ads", "Article")}")
    expect tab.texts(css(".who bdi")) == [name, "eve"] and tab.texts(css(".byline bdi")) == [name]
    tab.visit("/pages/{desk.page("Article").id}")
    expect tab.texts(css(".history bdi")) == ["eve"]
  })
}
