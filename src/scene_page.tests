// Steps on the page that the tests of several features take.
import test_tabs { BrowserTab, css }
import server/scenarios { checkpoint }
import ../share/joining { anyone_may_join }
import ../share/spell_terms { Terms }
import ./pictures { one_pixel }
import ./scene_people { invited, mailed_code }

pub fn join_by_form(tab: BrowserTab, name: Str) {
  if not anyone_may_join {
    _ = invited(name)
    return sign_in_by_form(tab, name, "a-password")
  }

  tab.click("Create an account")
  tab.type("Email", "{name}@example.com")
  tab.type("Name", name)
  tab.type("Password", "a-password")
  since = checkpoint()
  tab.click("Join")
  tab.type("Code", mailed_code(name, since))
  tab.click("Join")
}

pub fn sign_in_by_form(tab: BrowserTab, name: Str, password: Str) {
  tab.type("Email", "{name}@example.com")
  tab.type("Password", password)
  tab.click("Sign in")
}

// ## From a work's screen

pub fn manage(tab: BrowserTab, choice: Str) {
  tab.click("Manage")
  tab.click(choice)
}

pub fn choose_photograph(tab: BrowserTab) {
  tab.add_file("a.png", "image/png", one_pixel)
  tab.type(css("input[type=file]"), "a.png")
}

pub fn fill_in_spell(tab: BrowserTab, terms: Terms) {
  tab.click("Book a spell")
  tab.type("Kind", terms.kind.label)
  tab.type("First day", "{terms.days.first}")
  tab.type("Last day", "{terms.days.last}")
  tab.type("Minutes each day", "{terms.daily.minutes}")
  tab.type("Lux", "{terms.daily.lux}")
}
