// Generated changes, edits, undos and prunes, against a plain model of the files, the swap
// folders and history.
import io
import server/scenarios { remove_file, write_file }
import ./helpers { edited_in, files_in, on_host, succeed, switchset }
import ./season { delete_by_hand, pruned, swap_folders }
import ./show { house_set, in_house }

table File | path: Str {
  old      | "aps/old.conf"
  core     | "core.conf"
  bar      | "foyer/bar.conf"
}

table Holding | text: Str? {
  nothing     | none
  empty       | ""
  house       | "house"
  show        | "show"
}

table End        | commands: List<Str>   | standing: Str {
  commit         | ["commit"]            | "ended with the new set"
  commit_discard | ["commit", "discard"] | "ended with the new set"
  resolve_new    | ["resolve new"]       | "ended with the new set"
  resolve_old    | ["resolve old"]       | "ended with the old set"
  discard        | ["discard"]           | "discarded"
}

fn End.is_new(self) -> Bool { self is :commit | :commit_discard | :resolve_new }

// Each array has an item for each File.
type Action =
  | change(wanted: [Holding?; 3], End)
  | undo(pick: u8, is_named: [Bool; 3], End)
  | edit_file(File, Holding)
  | prune(pick: u8)
  | delete_swap_folder(pick: u8)

type Actions = List<Action> where it.size <= 16

data Move { file: File, before: Text?, after: Text? }

data Past {
  moves: List<Move>,
  end: End,
  note: Text,
  is_pruned: Bool = false,
  folder: Text? = none,    // its swap folder, while that's there
  slots: List<Move> = [],  // the moves whose earlier text is in that folder
}

data Model { files: Map<Text, Text>, changes: List<Past> = [] }

fn Move.line(self) -> Text {
  action = match (@before, @after) {
    _ if @before == @after => "keep"
    (none, _) => "add"
    (_, none) => "remove"
    else => "replace"
  }

  "  {action} {@file.path}\n"
}

fn Model.holds(self, file: File) -> Text? { @files.get(file.path) }

fn Model.set(edit self, file: File, contents: Str?) {
  if contents is some(text) { @files[file.path] = text } else { _ = @files.swap_remove(file.path) }
}

fn Model.prepare_and_end(edit self, command: Str, take past: Past) {
  listed = past.moves.map(move => move.line()).join("")
  expect switchset(command).stdout == "change {@changes.size + 1}: prepared\n{listed}"
  expect files_in("net") == @files
  earlier_folders = swap_folders()
  succeed(past.end.commands)
  past.folder = swap_folders().first_where(folder => not earlier_folders.has(folder))
  past.slots = past.moves.filter(move => move.before is not none)
  if past.end.is_new() {
    for move in past.moves { @set(move.file, move.after) }
  }

  @changes.push(past)
}

fn Model.change(edit self, wanted: [Holding?; 3], end: End) {
  on_host(() => {
    io.remove_tree("next")
    io.make_folders("next")
  })

  var command = "prepare next", moves = List<Move>()
  for at, file in File.all {
    holding = wanted[at] else continue
    moves.push(Move { file, before: @holds(file), after: holding.text })
    match holding.text {
      some(text) => write_file("next/{file.path}", text)
      none => command.add(" --remove {file.path}")
    }
  }

  if moves.is_empty() or moves.any(move => move.before is none and move.after is none) {
    expect switchset(command).exit_code == 2
  } else {
    @prepare_and_end(command, Past { moves, end, note: "" })
  }
}

fn Model.undo(edit self, number: Int, is_named: [Bool; 3], end: End) {
  undone = @changes[number - 1]
  var command = "undo {number}", edited = List<Text>(), moves = List<Move>()
  for move in undone.moves {
    moves.push(Move { file: move.file, before: @holds(move.file), after: move.before })
    if is_named[Int(move.file)] {
      command.add(" {move.file.path}")
    } else if @holds(move.file) != move.after {
      edited.push(move.file.path)
    }
  }

  if undone.is_pruned or not undone.end.is_new() {
    expect switchset(command).exit_code == 2
  } else if not edited.is_empty() {
    expect edited_in(switchset(command)) == edited
  } else {
    @prepare_and_end(command, Past { moves, end, note: " (undoes change {number})" })
  }
}

fn Model.prune(edit self, through: Int) {
  run = switchset("prune {through}")
  if through == @changes.size {
    expect run.exit_code == 2
    return
  }

  // Any text that no `prepare` saved is an edit, and stays.
  prepared = @changes[..through].filter(past => past.note.is_empty()).flat_map(past => past.moves)
  versions = prepared.flat_map(move => [(move.file, move.before), (move.file, move.after)])
  var numbers = List<Int>()
  for number in 1..=through {
    edit past = @changes[number - 1]
    if not past.is_pruned { numbers.push(number) }
    past.is_pruned = true
    past.slots.retain(move => not versions.has((move.file, move.before)))
    if past.slots.is_empty() { past.folder = none }
    expect files_in("net/.switchset/history/{number}/saved").is_empty()
  }

  expect (run.exit_code, run.stdout) == (0, pruned(numbers).stdout)
}

fn Model.delete_swap_folder(edit self, number: Int) {
  if @changes[number - 1].folder.take() is some(folder) { delete_by_hand("swaps/{folder}") }
}

fn Model.pick_change(self, pick: u8) -> Int { 1 + Int(pick) % @changes.size }

fn Model.check_swap_folders(self) {
  var slots = Map<Text, Text>()
  for past in @changes {
    folder = past.folder else continue
    for move in past.slots {
      slots["{folder}/{move.file.path}"] = move.before else panic("a slot holds a file")
    }
  }

  expect swap_folders() == @changes.filter_map(past => past.folder).sorted()
  expect files_in("net/.switchset/swaps") == slots
}

fn Model.check_history(self) {
  var lines = ""
  for at, past in @changes {
    mark = if past.is_pruned { " (pruned)" } else { "" }
    line = "change {at + 1}: {past.end.standing}{past.note}{mark}\n"
    listed = past.moves.map(move => move.line()).join("")
    expect switchset("history {at + 1}").stdout == line + listed
    lines.add(line)
  }

  expect switchset("history").stdout == lines
}

test "after any changes, edits, undos and prunes, the files and history are the model's" (
  actions: Actions,
) with scenarios {
  set_time_limit(120s)
  in_house(() => {
    var model = Model { files: house_set }
    model.change([:nothing, :show, :show], :commit)
    for action in actions {
      match action {
        :change(wanted, end) => model.change(wanted, end)
        :undo(pick, is_named, end) => model.undo(model.pick_change(pick), is_named, end)
        :prune(pick) => model.prune(model.pick_change(pick))
        :delete_swap_folder(pick) => model.delete_swap_folder(model.pick_change(pick))
        :edit_file(file, holding) => {
          write_file("net/{file.path}", holding.text else "")
          if holding is :nothing { remove_file("net/{file.path}") }
          model.set(file, holding.text)
        }
      }

      expect files_in("net") == model.files
      model.check_swap_folders()
    }

    // Whatever came after it, the first change can be undone until it's pruned.
    model.undo(1, [true; 3], :commit)
    if not model.changes[0].is_pruned { expect files_in("net") == house_set }
    model.check_history()
  })
}
