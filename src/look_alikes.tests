// Addresses with letters outside ASCII, which can look just like someone else's.
import test_tabs { BrowserTab, css, open_tab }
import server/scenarios { TestClient, anonymous, checkpoint, wait }
import ../share/details { ReviewDetails }
import ../share/duties { Duties }
import ./account { address, mailed_code, sign_in_by_form, signed_in }
import ./main { play, play_with_admin }
import ./people { invited }
import ./reset
import ./reviews
import ./team

with scenarios, test_tabs

const cyrillic_vera = "v\u{435}ra"
const unusual: List<Text> = ["v\u{435}ra@example.com", "vera@ex\u{430}mple.com", "jörg@müller.de"]
const refusal = "Use an address that has only ASCII characters. Other letters can make it look like someone else's."

fn addresses(staff: TestClient) -> List<Text> {
  staff.send(Server.people.list()).map(it => it.email)
}

// Asking about the layout moves a test to a real browser, whose email fields have rules of their
// own.
fn use_chromium(tab: BrowserTab) { _ = tab.bounding_box(css("main")) }

test "neither staff nor an admin can invite an address with a letter outside ASCII" {
  play(() => {
    (admin, (sam, _)) = (signed_in("admin"), invited("Sam", :staff))
    (earlier, since) = (addresses(admin), checkpoint())
    for inviter in [copy admin, copy sam] {
      for email in unusual {
        expect inviter.send(Server.people.invite("Vera", email, :member)) fails e
          and e.message == refusal
      }
    }

    wait(1m)
    expect addresses(admin) == earlier and since.outgoing_calls("MAIL").is_empty()

    sam.send(Server.people.invite("Jörg Müller", "o'neil+qa@example.com", :member))
    anonymous().send(Server.reset.set_password(mailed_code("o'neil+qa", since), "a-password"))
    expect signed_in("o'neil+qa").send(Server.account.my_name()) == "Jörg Müller"
  })
}

// A real browser's email field would turn the second of them into ASCII, and so get it invited.
test "the form sends an address as it was typed, and says why it's refused" {
  play(() => {
    admin = signed_in("admin")
    tab = admin.open_tab("/people")
    use_chromium(tab)
    tab.type("Their name", "Vera")
    for email in unusual {
      tab.type("Their email", email)
      tab.click("Invite")
      expect addresses(admin) == ["admin@example.com"]
      expect tab.texts(css(".field-error")) == [refusal]
    }

    tab.type("Their email", " vera@example.com ")
    tab.click("Invite")
    expect addresses(admin) == ["admin@example.com", "vera@example.com"]
  })
}

// In these two, the server's settings make the account that an earlier release could have invited.
test "such an account can sign in by the form" {
  play_with_admin(address(cyrillic_vera), () => {
    tab = open_tab("/")
    use_chromium(tab)
    sign_in_by_form(tab, cyrillic_vera, "a-password")
    expect tab.texts(css("h1")) == ["Your reviews"]
  })
}

test "it's marked on People, as an applicant and on the team, and the real Vera isn't" {
  play_with_admin(address(cyrillic_vera), () => {
    (double, since) = (signed_in(cyrillic_vera), checkpoint())
    double.send(Server.people.invite("Véra", address("vera"), :member))
    anonymous().send(Server.reset.set_password(mailed_code("vera", since), "a-password"))
    vera = signed_in("vera")
    id = vera.send(Server.reviews.start(ReviewDetails { product: "Pump" }))
    double.send(Server.team.ask_to_join(id))

    (people, team) = (double.open_tab("/people"), vera.open_tab("/reviews/{id}/team"))
    marked = css("li:has(.unusual-mark)")
    for tab in [people, team] {
      expect tab.texts(css(".unusual-mark")) == ["Unusual letters in address"]
      expect tab.has_text(marked, address(cyrillic_vera))
      tab.resize(390, 800)
      expect not tab.overflows_horizontally(css("main li > *"))
    }

    applicant = vera.send(Server.team.roster(id)).applicants[0]
    vera.send(Server.team.admit(id, applicant.id, Duties { verifier: true }))
    team.reload()
    expect team.texts(css(".team li:has(.unusual-mark) .email")) == [address(cyrillic_vera)]
  })
}
