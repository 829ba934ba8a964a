// Generated runs of commands, edits and kills, against what a technician would have noted.
import sim
import server/scenarios { write_file }
import ./change { Version }
import ./helpers { files_in, is_kept, kill_at, max_operations, switchset }
import ./venue { File, live, set_live, with_venue }

type Command = prepare | commit | recover | resolve(Version) | resolve_edits(Version) | discard
type Action = run(Command) | kill(Command) | edit_file(File)
type Actions = List<Action> where it.size <= 24

data Notebook {
  change: Int = 0,
  is_discarded: Bool = false,
  old_set: Map<Text, Text> = Map(),
  new_set: Map<Text, Text> = Map(),
  unnamed_edits: Map<File, Text> = Map(),  // made since preparation, and never named to resolve
  lasting_edits: List<Text> = [],          // all that no later edit has overwritten
}

fn Notebook.edit_file(edit self, file: File, text: Text) {
  @lasting_edits.retain(earlier => live(file) != earlier)
  @lasting_edits.push(text)
  @unnamed_edits[file] = text
  set_live(file, text)
}

// Returns the command's arguments, once any replacements that it needs have been written.
fn Notebook.begin(edit self, command: Command, turn: Int) -> Text {
  match command {
    :prepare => {
      for file in [File.added, :gate, :core] { write_file("next/{file.path}", "{file} {turn}") }
      "prepare next"
    }
    :commit => "commit"
    :recover => "recover"
    :resolve(set) => "resolve {set.name}"
    :resolve_edits(set) => {
      names = File.all.filter(file => @lasting_edits.has(live(file) else "")).map(file => file.path)
      @unnamed_edits.clear()
      "resolve {set.name} {names.join(" ")}".trim()
    }
    :discard => "discard"
  }
}

// A command that was killed doesn't say whether it took effect, so this asks.
fn Notebook.catch_up(edit self) {
  status = switchset("status")
  expect status.exit_code == 0
  @is_discarded = status.stdout.contains(": discarded")
  if status.stdout.starts_with("change {@change + 1}: prepared") {
    @change += 1
    @old_set = files_in("net")
    @new_set = @old_set
    for name, text in files_in("next") { @new_set[name] = text }
    @unnamed_edits.clear()
  }
}

fn Notebook.run(self, arguments: Str) {
  outcome = switchset(arguments)
  expect outcome.exit_code is 0..=2
  if outcome.stdout.contains(" set is in place") {
    is_old = outcome.stdout.starts_with("change {@change}: the old set")
    expect is_old or outcome.stdout.starts_with("change {@change}: the new set")
    expect files_in("net") == if is_old { @old_set } else { @new_set }
  }

  if arguments == "recover" and @change > 0 and not @is_discarded {
    for file, _ in @unnamed_edits { expect outcome.stderr.contains("  edited {file.path}\n") }

    // It has no other reason to refuse.
    is_unedited = File.all.all(file => {
      [@old_set, @new_set].any(set => live(file) == set.get(file.path))
    })

    if is_unedited { expect outcome.exit_code == 0 }
  }
}

test "in any history, each report is true and no edit is lost" (actions: Actions) with scenarios {
  set_time_limit(120s)
  with_venue(() => {
    var notes = Notebook {}
    history = [Action.run(:prepare), :kill(:commit)] + actions + [Action.run(:recover)]
    for turn, action in history {
      match action {
        :run(command) => {
          arguments = notes.begin(command, turn)
          notes.run(arguments)
        }
        :kill(command) => _ = kill_at(1 + Sim.below(max_operations), notes.begin(command, turn))
        :edit_file(file) => notes.edit_file(file, "edit {turn}")
      }

      notes.catch_up()
      for file, text in notes.unnamed_edits { expect live(file) == text }
      for text in notes.lasting_edits { expect is_kept(text) }
    }
  })
}
