// Plays each dialog in README.md to the real main.
import server/scenarios
import ./main { send, with_server }

const readme: Str = embed "../README.md"

// A line that the client sends, and the lines that it gets back, with their newlines.
data Exchange { line: Text, reply: Text }

// A dialog is an indented block, in which `>` marks what the client sends.
fn dialogs() -> List<List<Exchange>> {
  blocks = readme.split_text("\n\n").filter(block => block.starts_with("    > "))
  blocks.map(block => exchanges(block))
}

fn exchanges(dialog: Str) -> List<Exchange> {
  var found = List<Exchange>()
  for line in dialog.lines() {
    if line.strip_prefix("    > ") is some(sent) {
      found.push(Exchange { line: "{sent}\n", reply: "" })
    } else {
      found[found.size - 1].reply.add("{line.trim()}\n")
    }
  }

  found
}

fn each_dialog() -> List<Exchange> {
  all = dialogs()
  all[each(0..all.size)]
}

// This fails if a change to README.md's layout hides a command from the tests below.
expect dialogs().sum(dialog => dialog.size) == readme.count("  > ")
expect dialogs().size == 3

test "each dialog in README.md goes as it's shown" with scenarios {
  with_server(() => {
    for exchange in each_dialog() { expect send("a", exchange.line) == :open(exchange.reply) }
  })
}

test "each dialog in README.md gets the same replies if it's all sent at once" with scenarios {
  with_server(() => {
    dialog = each_dialog()
    lines = dialog.map(exchange => exchange.line).join("")
    expect send("a", lines) == :open(dialog.map(exchange => exchange.reply).join(""))
  })
}
