// A service that builds large files from separately retried parts and from slices of the files
// that it already holds. NOTES.md lists what must always hold.

import cores
import io
import settings
import system
import server/auth
import server/config
import server/http
import server/members
import server/saved_state
import ./abandoned
import ./accounts
import ./arrivals { Arriving }
import ./checks
import ./completion
import ./downloads
import ./finished
import ./freed_pieces
import ./headroom
import ./limits
import ./parts
import ./piece_files
import ./pieces
import ./refusal
import ./roles { Role }
import ./sessions
import ./startup
import ./state { database }
import ./storage { Storage }
import ./strays

// Each of these has a claim that says which files it may remove.
claim never uses piece_files.remove except [
  startup.tidy_pieces,
  freed_pieces.remove_unless_pieces,
  parts.upload,
]

claim never uses strays.set_aside except [startup.tidy_pieces]

// Nor can other code go around those.
claim never uses io.remove except [piece_files.remove]
claim never uses io.rename except [io.rename_new]
claim never uses io.rename_new except [strays.set_aside, strays.bring_back]

// No file is made except by the route that has asked the disk for its pieces.
claim never uses state.State.complete except [completion.complete]

// Each change that saves a session, a part or a file first makes sure that removals will have room.
claim before state.State.open_session(_, _, _) inside saved_state.Database.write {
  headroom.Room.refuse_if_full returned _
}

claim before state.State.put_part(_, _, _, _, _) inside saved_state.Database.write {
  headroom.Room.refuse_if_full returned _
}

claim before state.State.complete(_, _, _, _, _, _, _) inside saved_state.Database.write {
  headroom.Room.refuse_if_full returned _
}

// One request may free or open 20,000 pieces. That can take over a second, so under the default
// limit the server could finish a file and then be unable to delete it.
const many_pieces = http.Options { cpu: 10s }

fn add_routes(edit router: http.Router<Text>) {
  claim never uses startup.tidy_pieces

  accounts.add_routes(edit router)
  router.health("/healthz", () => true)
  router.background(() => freed_pieces.keep_removing())

  router.with(many_pieces, group => {
    sessions.add_routes(edit group)
    parts.add_routes(edit group)
    completion.add_routes(edit group)
    finished.add_routes(edit group)
    downloads.add_routes(edit group)
    abandoned.add_routes(edit group)
    pieces.add_routes(edit group)
    checks.add_routes(edit group)
  })
}

fn sign_in(request: http.SignInRequest) -> auth.SignIn<Text> {
  members.identify_caller(request, database.members())
}

pub fn main() {
  system.private_file_modes()  // so that this machine's other users can't read what it saves
  host = settings.host("HOST") else "127.0.0.1"
  port = settings.port("PORT") else 8080
  http_config = http.Config {
    max_body: 65_536,
    staff_role: Role.admin.level,
    logged_params: ["id"],
  }

  quota_mib = settings.int("QUOTA_MIB", min: 1, max: 1 << 34) else limits.default_quota_mib
  data_folder = settings.path("DATA") else "data"
  storage = Storage { data_folder, quota_bytes: quota_mib << 20 }

  store_options = saved_state.Options {
    members: members.Options { max_sessions_per_member: limits.max_tokens_per_member },
  }

  // Check the settings first, since opening the data may upgrade it, and that can't be undone.
  http_config.validate(host)
  with saved_state.Store = database.open(store_options),
      settings.Given = settings.give(storage),
      Arriving = arrivals.Tally() {
    startup.tidy_pieces(database.state())
    members.add_admin_from_env("OWNER_NAME", "OWNER_PASSWORD", database, role: Role.owner.level)
    startup.warn_of_lost_pieces(database.state())
    cores.each(config.core_count(port), _ => {
      http.serve(
        host,
        port,
        http_config,
        sign_in,
        refusal.respond,
        add_routes,
        store: database.upkeep(),
      )
    })
  }
}
