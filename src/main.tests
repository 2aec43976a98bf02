// Starts the server on a simulated network, disk and clock. The tests that use it are in scenes/,
// with a file for each subject, and what they share is in scenes/helpers/.
import server/scenarios { start }
import server/verbs { Verbs }
import ./earlier_release
import ./state { PlotNumber, SavedUpload, Upload }
import ./tally { Tally }

const office_settings: [Str] = ["OFFICE_NAME=office", "OFFICE_PASSWORD=tall timber sale"]

pub fn with_server(scene: fn()) { scenarios.run(main, settings: office_settings, scene) }

// Servers that differ from the real one in their routes. A careless one has a route that someone
// might add, which saves whatever any caller asks it to.
pub type OtherServer = earlier | careless

pub fn with_other_server(other: OtherServer, scene: fn()) {
  choice = "SERVER={other.name}"
  scenarios.run(chosen_main, settings: office_settings + [choice[..]], scene)
}

// Starts today's release on the other server's data.
pub fn upgrade() { start(["SERVER=real"]) }

// Runs the other server that the setting SERVER names, or else the real one.
fn chosen_main() -> u8 {
  other = OtherServer.from_name(Env.get("SERVER") else "") else return main()
  serve(other) catch _ { return 1 }
  0
}

fn serve(other: OtherServer) {
  with saved_state.Store = database.open() {
    members.add_admin_from_env("OFFICE_NAME", "OFFICE_PASSWORD", database, role: office_role)
    http_config = http.Config { staff_role: office_role }
    http.serve(
      "127.0.0.1",
      8090,
      http_config,
      sign_in,
      http.coded_errors,
      router => match other {
        :earlier => {
          accounts.add_routes(edit router)
          devices.add_routes(edit router)
          sales.add_routes(edit router)
          earlier_release.add_routes(edit router)
        }
        :careless => {
          add_routes(edit router)
          router.with(http.Options { caller_kinds: ["_", "team_key"] }, group => {
            group.write("PUT /careless/:device/:plot/:status", save_carelessly)
          })
        }
      },
      store: database.upkeep(),
    )
  }
}

fn save_carelessly(
  caller: http.SignedIn<Text>,
  request: http.Request,
  device: Str,
  plot: PlotNumber,
  status: Str,
) -> http.Response {
  upload = Upload { stand: "north", plot, tally: Tally { factor: 20, trees: [] } }
  saved = SavedUpload { upload, received_at: Moment.epoch(), is_withdrawn: status == "withdrawn" }
  database.write(request, caller, (state, tx) => {
    tx.skip_proof()
    state.uploads.put((device, plot), saved)
    http.empty(204)
  })
}
