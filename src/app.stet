// The state of the interface that all of its screens share.
import ./store { Store }

pub data App {
  store: Store,
  mode: Mode = :browsing,
  // The selected paper's position on the desk.
  paper: Size = 0,
}

pub type Mode = browsing | finding(Search)

pub data Search { text: Text = "", row: Size = 0 }
