// Scenes run the real main on a simulated network, disk and clock.
import server/members
import server/scenarios
import ./delegations
import ./account { signed_in, unseated }  // so that stet eval has them
import ./fixtures { reseat }

// Put any settings that the server needs here, as in "LIMIT=5".
pub fn usual_settings() -> List<Text> {
  [
    "ADMIN_EMAIL=chair@example.com",
    "ADMIN_PASSWORD=a-password",
    "SMTP={scenarios.mail_relay_address("smtp")}",
    "MAIL_FROM=app@example.com",
    "SITE_URL=https://app.example",
  ]
}

// Starts the server and runs a scene.
pub fn play(scene: fn()) { scenarios.run(main, settings: usual_settings(), scene) }

// Saves an account that was never invited, as when people could join.
fn add_uninvited_account() {
  with saved_state.Store = database.open(state.store_options) {
    members.add_admin_from_env_with(
      "JOINED_EMAIL",
      "JOINED_PASSWORD",
      database,
      1,  // the lowest rank that this takes, which is still a delegate's
      (draft, ann) => { draft.state.names.insert(ann.id, "Ann") },
    )
    database.close()
  }
}

fn main_after_a_join() -> u8 {
  add_uninvited_account() catch failure { panic("{failure}") }
  main()
}

test "someone who joined before invitations were needed can be seated, and signs in to their seat"
    with scenarios {
  joined_earlier: List<Text> = ["JOINED_EMAIL=ann@example.com", "JOINED_PASSWORD=a-password"]
  scenarios.run(main_after_a_join, settings: usual_settings() + joined_earlier, () => {
    chair = signed_in("chair")
    chair.send(Server.delegations.add("Chile"))
    reseat(chair, "Ann", "Chile")
    expect signed_in("ann").send(Server.account.me()).delegation == "Chile"
  })
}
