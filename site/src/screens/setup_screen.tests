import test_tabs { BrowserTab, css, open_tab, role }
import ../playing { open_saved }

with test_tabs

fn add(tab: BrowserTab, names: [Str]) {
  for name in names {
    tab.type("Player’s name", name)
    tab.click("Add")
  }
}

fn players(tab: BrowserTab) -> List<Text> { tab.texts(css(".players .name")) }

fn status(tab: BrowserTab) -> Text { tab.texts(css("footer p")).join("") }

fn cast(tab: BrowserTab) -> List<Text> {
  Role.all.filter(it => tab.is_checked(it.title)).map(it => Text(it.title))
}

test "the suggested cast grows with the table" {
  tab = open_tab("/")
  expect status(tab) == "Add 3 more players."
  add(tab, [" Ada ", "Ben"])
  expect status(tab) == "Add 1 more player."
  add(tab, ["Cy", "Di"])
  expect players(tab) == ["Ada", "Ben", "Cy", "Di"]
  expect cast(tab) == ["Tortoise", "Squirrel", "Owl", "Raccoon", "Mouse", "Hound"]
  expect status(tab) == "4 players and 6 roles, with 2 spare."
  tab.click("Remove Ben")
  expect players(tab) == ["Ada", "Cy", "Di"]
  expect status(tab) == "3 players and 5 roles, with 2 spare."
}

test "a name that won't do is refused, with the reason" {
  tab = open_tab("/")
  add(tab, ["Zoë", "  "])
  expect tab.is_visible("Type a name first.")
  add(tab, ["ZOË "])
  expect tab.is_visible("Someone has that name already. Add an initial, perhaps.")
  add(tab, ["Great-Aunt Maud"])
  expect tab.is_visible("Try a nickname of up to 14 letters.")
  add(tab, ["Great-Aunt Zoë", "C", "D", "E", "F", "G", "H", "J"])
  expect tab.is_visible("There’s only room for 8 players.")
  expect players(tab).size == 8
}

test "a name is judged by how it looks on the screen" {
  tab = open_tab("/")
  add(tab, ["Mary Ann", "Mary  Ann"])
  expect players(tab) == ["Mary Ann"]
  add(tab, ["\u{200b}"])
  expect tab.is_visible("Type a name first.")

  // Pasted text can bring this along, and it turns the rest of a sentence back to front.
  add(tab, ["\u{202e}Ben"])
  expect players(tab) == ["Mary Ann", "Ben"]
}

test "a name that the clues use for something else is refused, and ones like it aren't" {
  tab = open_tab("/")
  for name in ["Nobody", " nobody ", "YOU", "I", " i "] {
    add(tab, [name])
    expect players(tab).is_empty()
    expect tab.texts(css(".players form + [role=alert]"))
      == ["The clues use “Nobody”, “You” and “I”, so that name would muddle them. Try another."]
  }

  add(tab, ["Red", "Young", "Mr Nobody", "Ivy"])
  expect players(tab) == ["Red", "Young", "Mr Nobody", "Ivy"]
}

test "a remembered setup that already has such a name opens with all of its players" {
  tab = open_tab("/")
  tab.store(:local, "setup", `{"names":["Ada","Nobody","you","I"]}`)
  tab.reload()
  add(tab, ["Di"])
  expect players(tab) == ["Ada", "Nobody", "you", "I", "Di"]
}

test "a cast that isn't fair is explained, and the suggested one can be put back" {
  tab = open_tab("/")
  add(tab, ["Ada", "Ben", "Cy"])
  expect tab.is_disabled("Raccoon")
  for title in ["Owl", "Mouse"] { tab.click(title) }
  expect status(tab) == "Pick 1 more role, so that one is spare."
  tab.click("Fox")
  expect status(tab) == "The Fox needs at least 5 players."
  tab.click("Use the suggested roles")
  expect cast(tab) == ["Tortoise", "Squirrel", "Owl", "Raccoon", "Mouse"]
}

test "a cast that the host has changed no longer follows the number of players" {
  tab = open_tab("/")
  add(tab, ["Ada", "Ben", "Cy", "Di", "Eve", "Flo"])
  suggested = cast(tab)
  expect suggested == ["Tortoise", "Squirrel", "Fox", "Owl", "Raccoon", "Bear", "Mouse", "Hound"]
  for button in ["Rooster", "Remove Eve", "Remove Flo"] { tab.click(button) }
  expect cast(tab) == suggested + ["Rooster"]
  expect status(tab) == "The Fox needs at least 5 players."
  tab.click("Deal the roles")
  expect tab.is_visible("Who’s playing?") and tab.stored(:tab, "game") is none
  tab.click("Fox")
  expect status(tab) == "4 players and 8 roles, with 4 spare."
}

test "the host's choices are still there after a reload" {
  tab = open_tab("/")
  add(tab, ["Ada", "Ben", "Cy"])
  for choice in ["Bear", "45 sec", "2 min"] { tab.click(choice) }
  tab.reload()
  expect players(tab) == ["Ada", "Ben", "Cy"]
  expect cast(tab) == ["Tortoise", "Squirrel", "Owl", "Raccoon", "Bear", "Mouse"]
  expect tab.texts(css("[aria-pressed=true]")) == ["45 sec", "2 min"]
}

test "Tell us what to say starts off, says what it does, and is remembered either way" {
  tab = open_tab("/")
  switch = role(:switch, "Tell us what to say")
  expect not tab.is_checked(switch) and tab.has_text(css(".scripts"), "the Raccoon gets an alibi")
  for is_on in [true, false] {
    tab.click(switch)
    tab.reload()
    expect tab.is_checked(switch) == is_on
  }
}

test "the players can be put in another order" {
  tab = open_tab("/")
  add(tab, ["Ada", "Ben", "Cy"])
  tab.press_in(css(".players li:first-child button:first-child"), "space")
  tab.press("down")
  tab.press("space")
  expect players(tab) == ["Ben", "Ada", "Cy"]
}

test "a game starts with the host's choices, and with a player who was typed but not added" {
  tab = open_tab("/")
  add(tab, ["Ada", "Ben"])
  tab.click("Deal the roles")
  expect tab.is_focused("Player’s name")
  tab.click("45 sec")
  tab.type("Player’s name", "Cy")
  tab.click("Deal the roles")
  expect tab.texts(css(".cast-list strong")) == ["Tortoise", "Squirrel", "Owl", "Raccoon", "Mouse"]
  expect tab.is_visible("Only 3 of these 5 roles are dealt, and you won’t be told which.")
  tab.click("Begin the night")
  expect tab.texts(css(".queue li")) == ["Ada", "Ben", "Cy"]
  expect tab.has_text(css(".lead"), "Ada has 45 seconds")
}

test "a game doesn't start with an unfair cast, or with a name that was refused" {
  tab = open_tab("/")
  add(tab, ["Ada", "Ben", "Cy"])
  if each(true, false) { tab.click("Fox") } else { tab.type("Player’s name", "ada") }
  tab.click("Deal the roles")
  expect tab.is_visible("Who’s playing?")
}

test "a saved game that's damaged is dropped" {
  tab = open_saved(`{"table":{"names":["Ada"]}}`)
  expect tab.is_visible("Who’s playing?")
}
