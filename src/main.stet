// judges-desk FOLDER
//
// Marks the papers for the crossword in FOLDER/puzzle.txt, and keeps the work in FOLDER/desk.json.
import cli
import io
import screen_io { ScreenIo }
import system { unquoted_line }
import terminal
import extra/term_ui as ui
import ./app { App }
import ./folder { Folder }
import ./store { Store, Unusable }
import ./view

// No screen can write the desk's files and bypass the store's claims.
claim never uses files except [
  files.read,
  io.lock,
  io.sync_parent,
  Store.remove_stale_slips,
  Store.replace_desk,
  Store.write_slips,
]

// Nor can the store write them without asking whether they were changed from outside.
claim never uses files except [
  files.read,
  io.lock,
  io.sync_parent,
  Folder.remove_slips,
  Folder.save_desk,
  Folder.save_slips,
]

// Marks crossword papers against the solution in FOLDER/puzzle.txt.
data Options { folder: cli.File }

Options is cli.Cli { folder as "FOLDER" }

// How long the program has to finish after a signal such as SIGTERM.
const time_to_stop = 5s

// A quick judge's Esc and next key are two keys, and the mouse is left free to copy a slip.
const screen_options = ui.Options { uses_alt: false, uses_mouse: false }

// Takes over the terminal, runs the view until it ends, and then puts the terminal back.
fn run_on_screen(edit app: App) -> ui.Ending {
  (ending, received) = terminal.full_screen(time_to_stop, screen => with ScreenIo = screen.io() {
    ui.run(edit app, screen_options, (edit draft, edit provider) => with ui.View = edit provider {
      view.show(edit draft)
    })
  })

  // If a signal stopped the program, it exits by that signal once main has returned.
  if received is some(signal) { Signals.exit_with_signal(signal) }
  ending
}

fn main() -> u8 {
  options = cli.read<Options>("judges-desk") catch e { return cli.report(e) }
  folder = options.folder.path()

  // Two copies of the program would save over each other's papers.
  _lock = io.lock("{folder}/", 0s) catch e {
    if e.reason is :busy {
      return io.report(1, "judges-desk: that desk is open somewhere else")
    }

    return io.report(1, "judges-desk: {e}")
  }

  opened = Store.open(folder) catch e {
    return match e {
      io.Error(reason) => io.report(1, "judges-desk: {reason}")
      Unusable { message } => io.report(1, "judges-desk: {unquoted_line(message)}")
    }
  }

  var app = App { store: opened }
  app.remove_stale_slips()
  ending = run_on_screen(edit app) catch e {
    return io.report(1, "judges-desk: can't use the terminal: {e}")
  }

  match ending {
    :quit => 0
    :interrupted => 130  // as a shell reports Ctrl-C
  }
}
