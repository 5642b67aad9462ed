// Starts the built server on the sample weeks, and checks each reply that README.md shows.
import io
import /sample/weeks
import ./driver { Server, Setup }

const readme: Str = embed "../README.md"

fn indented(text: Str) -> Text {
  text.lines().map(line => if line.is_empty() { "\n" } else { "    {line}\n" }).join("")
}

fn main() {
  setup = Setup {}
  io.make_folders(setup.data_folder())
  weeks.save_in(setup.data_folder())
  server = Server.start(setup)
  server.wait_until(() => server.ask("WEEKS").starts_with("OK 4\n"), "the weeks didn't close")

  requests = readme.lines().filter_map(line => line.strip_prefix("    ask '")?.strip_suffix("'"))
  driver.check(not requests.is_empty(), "README.md has no examples")
  for request in requests {
    example = indented("ask '{request}'\n{server.ask(request)}")
    Console.print(example)
    driver.check(readme.contains("{example}\n"), "README.md shows another reply")
  }

  server.stop()
}
