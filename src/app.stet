// The state of the interface that all of its screens share.
import io
import ./desk { Change, Refusal }
import ./folder { ChangedOutside }
import ./paper { Paper }
import ./results { Doubt }
import ./sheet { Sheet }
import ./store { MaybeSaved, Store }

pub data App {
  store: Store,
  tab: Tab = :papers,
  mode: Mode = :browsing,
  // The selected paper's position on the desk.
  paper: Size = 0,
  // The selected rows of the other lists.
  doubt: Size = 0,
  answer: Size = 0,
  rank: Size = 0,
  // The position in the results of the list that the Prizes screen shows.
  prize_list: Size = 0,
  shows_all_doubts: Bool = false,
  // It stays until the next key.
  notice: Notice? = none,
}

pub table Tab | key: Char | title: Str {
  papers      | '1'       | "Papers"
  doubts      | '2'       | "Doubts"
  answers     | '3'       | "Answers"
  prizes      | '4'       | "Prizes"
}

pub type Notice = done(Text) | problem(Text)

pub type Mode =
  | browsing
  | finding(Search)
  | removing
  | naming(Details)
  | marking(Marking)
  | ruling(Doubt)
  | proposing(Sheet)
  | rescored(Rescoring)

pub data Search { text: Text = "", row: Size = 0 }

// `paper` is none for a new one.
pub data Details { paper: Size? = none, solver: Text = "", time: Text = "", divisions: Text = "" }

// A paper that counts for nothing until it's filed. `index` is none for a new one.
pub data Marking { index: Size?, started_as: Paper, sheet: Sheet, is_leaving: Bool = false }

// What a ruling on an answer changed: each solver with their scores, and the names of the prizes.
pub data Rescoring { papers: List<(Text, Text)> = [], prizes: List<Text> = [] }

const changed_outside =
  "Not done, since the desk was changed from outside. Please quit and reopen it."

// Saves a change and says so, or else says why it wasn't made and returns false.
pub fn App.change(edit self, change: Change, description: Str) -> Bool {
  claim result == (@notice is some(:done(_)))
  claim if result { Store.apply returned _ } else { @store.is_as(old @store) }

  // It's this change that's made, and only the store can turn it down.
  claim if result {
    identical(@store.desk.value, (old self).store.desk.value.after(change))
  } else {
    Store.apply(change: change) failed _
  }

  @store.apply(change, description) catch e {
    @notice = :problem(match e {
      Refusal(refusal) => refusal.message
      ChangedOutside(_) => changed_outside
      io.Error(reason) => "Not saved, so not done: {reason}"
      MaybeSaved { cause } => "Not done, but the disk is failing and may have kept it: {cause}"
    })

    return false
  }

  @notice = :done(description)
  true
}

pub fn App.undo(edit self) {
  claim if @notice is some(:done(_)) {
    Store.undo returned some(_)
  } else {
    @store.is_as(old @store) and (Store.undo failed _ or Store.undo returned none)
  }

  undone = @store.undo() catch e {
    @notice = :problem(match e {
      ChangedOutside(_) => changed_outside
      io.Error(reason) => "Not saved, so not undone: {reason}"
      MaybeSaved { cause } =>
        "Not undone, but the disk is failing and may have kept the undo: {cause}"
    })

    return
  }

  @notice = if undone is some(description) {
    :done("Undone: {description}")
  } else {
    :problem("There's nothing to undo.")
  }
}

pub fn App.write_slips(edit self) {
  @store.write_slips() catch e {
    @notice = :problem(match e {
      ChangedOutside(_) => changed_outside
      io.Error(reason) => "The slips weren't written: {reason}"
    })

    return
  }

  @notice = :done(
    "Wrote {@store.desk.papers.size.with_noun("slip")} to slips.txt, which lasts until the next change."
  )
}

pub fn App.remove_stale_slips(edit self) {
  were_stale = @store.remove_stale_slips() catch e {
    @notice = :problem(match e {
      ChangedOutside(_) => changed_outside
      io.Error(reason) => "Don't print slips.txt, which may be out of date: {reason}"
    })

    return
  }

  if were_stale {
    @notice = :problem("slips.txt was out of date, so it's removed. Press w for new slips.")
  }
}
