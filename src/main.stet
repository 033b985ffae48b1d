// kiosk --listen HOST:PORT --bookings FILE [--data DIR]
//
// Takes an airline's kiosks through checking in a party's bags. README.md has the protocol.
import cli
import net
import settings
import system
import tasks
import server/config
import server/listener
import server/saved_state
import ./bookings { Bookings, BookingsFile }
import ./dialogue
import ./replies
import ./saving
import ./state { database }
import ./tags
import ./talk

// So the claims on these cover every way to be checked in, or to have that changed.
claim never uses saved_state.Database.change except [
  saving.save_check_in,
  saving.save_amendment,
  saving.save_outcome,
]

claim never uses saving.save_check_in except [dialogue.Dialogue.respond]
claim never uses saving.save_amendment except [dialogue.Dialogue.respond]
claim never uses state.State.check_in except [saving.save_check_in]
claim never uses state.State.amend except [saving.save_amendment]

// Only OUTCOME uses a receipt up without a save, or gives an outcome.
claim never uses state.State.close_receipt except [saving.save_outcome]
claim never uses saving.save_outcome except [dialogue.tell_outcome]
claim never uses replies.outcome except [dialogue.tell_outcome]

// Tags are only made as part of a save.
claim never uses tags.CheckIn.new except [saving.save_check_in]
claim never uses tags.CheckIn.amended except [saving.save_amendment]

// A reply only has tags that were just saved, or that have been found to be still good.
claim never uses replies.tag_line except [
  replies.accepted,
  replies.amended,
  replies.checked_in,
  replies.reprinted,
]

claim never uses replies.accepted except [dialogue.Dialogue.respond]
claim never uses replies.amended except [dialogue.Dialogue.respond]
claim never uses replies.checked_in except [dialogue.Dialogue.begin]
claim never uses replies.reprinted except [dialogue.reprint]

data Options is cli.Cli {
  listen: net.Address,  // where kiosks connect
  bookings: cli.File,   // the JSON file with the day's flights and bookings
  data: cli.File?,      // the folder for saved check-ins (data by default)
}

fn run_listener(address: net.Address, day: Bookings) {
  has_listened = listener.serve(
    address.host,
    address.port,
    talk.options,
    port => Console.line("listening on {address.line_with_port(port)}"),
    connection => talk.handle_connection(edit connection, day),
    talk.send_goodbye,
  )
  if not has_listened { tasks.quit(1) }
}

// The exit code is 2 for a bad option or bookings file, 3 if the data is in use, 4 if it's
// damaged, and 1 for any other failure.
fn main() {
  system.private_file_modes()  // so that this machine's other users can't read what it saves
  options = cli.read<Options>("kiosk")
  file = settings.json_file<BookingsFile>(options.bookings.path())
  day = Bookings(file) catch e { fail config.exit_error(2, "bad bookings file: {e}") }
  data: Path = options.data?.path() else "data"
  with saved_state.Store = database.open_in(data, saved_state.Options {}) {
    database.upkeep().run(() => run_listener(options.listen, day))
  }
}
