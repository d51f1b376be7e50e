// Starts the server, which embeds the built page. Its settings are HOST, PORT, HOSTS, DATA,
// STET_BEHIND_PROXY, ADMIN_EMAIL, ADMIN_PASSWORD and those in mail_settings.stet.

import cores
import settings
import system
import server/backend
import server/built_page
import server/compression
import server/config
import server/earlier_pages
import server/http
import server/private_rows
import server/saved_state
import ./access
import ./agendas
import ./carrying
import ./conference
import ./people
import ./reminder_mail
import ./reminders
import ./routes
import ./secrecy
import ./state { database }

// Only these functions can look inside a saved answer.
claim never uses private_rows.read_as except [access.own_answer, access.any_answer]

// An agenda is only saved by a chair's call to publish it or to carry business over to it, and only
// removed by one to withdraw it.
claim never uses state.State.put_agenda except [agendas.publish]
claim never uses state.State.remove_agenda except [agendas.withdraw]
claim never uses agendas.publish except [agendas.add_routes, carrying.carry_over]
claim never uses carrying.carry_over except [carrying.add_routes]
claim never uses agendas.withdraw except [agendas.add_routes]

// The time zone only changes by the call that needs the chair's agreement to fix an agenda.
claim never uses state.State.put_conference except [conference.change]
claim never uses conference.change except [conference.add_routes]

// A reminder is only queued by the function whose claims say who gets it, and what it tells them.
claim never uses reminder_mail.queue except [reminders.remind]

fn main() {
  system.private_file_modes()  // so that this machine's other users can't read what it saves
  host = settings.host("HOST") else "127.0.0.1"
  port = settings.port("PORT") else 8080
  routes.config().validate(host)  // so that a bad setting stops it before it upgrades the data
  var page = built_page.load()
  with saved_state.Store = database.open(state.store_options) {
    // After a deploy, a returning visitor then downloads only what has changed in the scripts.
    earlier_pages.remember(edit page, database.upload_folder().path)
    people.add_first_chair()

    // Up to four cores serve requests. They share what's provided above, and each has its own
    // copy of anything that's created inside this call (stet doc SERVICE.cores).
    cores.each(config.core_count(port), _ => {
      http.serve(
        host,
        port,
        routes.config(),
        routes.identify,
        backend.error_response,
        store: database.upkeep(),
        router => {
          routes.add(edit router)

          router.public_page("GET /*", page)
          router.health("/healthz", () => true)
        },
        order: compression.Gzipped(),
      )
    })
  }
}
