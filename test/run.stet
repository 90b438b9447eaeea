// Plays the built program, PROGRAM, from its title to the throne room, on a terminal of its own.
import exec
import net
import settings
import tasks
import extra/tui

// The keys to type, and what the screen then has to show.
const walkthrough: [(Str, Str)] = [
  ("\r", "10 hours until dusk"),
  ("dpb", "You follow your thread back."),
  ("awds4\rwwd\r", "Night 1   CARRIED"),
  ("\r", "The Macaques will bring a motion at dusk"),
  ("waswd3\ro\r", "Moved by the Macaques. You opposed it."),
  ("\rwaa3\r", "You've kept your word to the Howlers"),
  ("\rdpdsw\r\r", "Moved by the Howlers. You were silent."),
  ("\r", "Night 3  Parliament is in session"),
  ("\t\r", "Night 3   CARRIED"),
  ("\raw\r\t\r", "Night 4   CARRIED"),
  ("\rw5\r\r\rd\r", "You've broken your word to the Capuchins"),
  ("\nMAAAAA", "Night 2   CARRIED"),
  ("\rswd1ass3a\rO\r", "Night 6   DEFEATED"),
  ("\r\t\t\t\t\t\t\r", "Night 6   CARRIED"),
  ("\rspwdww4dd", "You finished palace 1 in 6 nights, and the Royal Surveyor took 13."),
]

// Plays the program's output on `screen`, which is a terminal emulator, until that shows `text`.
fn wait_for(terminal: net.Conn, edit screen: tui.Pane, text: Str) {
  while not screen.frame(0).text().contains(text) {
    output = tasks.limit_waits(10s, () => terminal.next()) catch _ { none }
    _ = screen.push(output else panic("it didn't show {text}, but {screen.frame(0).text()}"))
  }
}

fn main() {
  program = settings.program("PROGRAM") else panic("PROGRAM isn't set")
  options = exec.Start {
    input: :terminal,
    output: :terminal,
    rows: 24,
    columns: 80,
    input_permit: exec.any_input(),
  }

  :started(child) = exec.start("{program} 1", options) else panic("it didn't start")
  terminal = Exec.stream(child, :input) else panic("it has no terminal")
  var screen = tui.Pane.new(80, 24, 0)
  wait_for(terminal, edit screen, "This is palace 1.")
  for (keys, shown) in walkthrough {
    terminal.add(keys.bytes)
    wait_for(terminal, edit screen, shown)
  }

  terminal.add("q".bytes)

  // Read to the end, since it can't end while the terminal's buffer is full.
  while tasks.limit_waits(10s, () => terminal.next()) is not none {}
  if not exec.wait_for_end(child) is :exited(0) { panic("it didn't end cleanly") }
}
