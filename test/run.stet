// Runs the built server on a real socket, with a language file and a request of the largest sizes.
import exec
import io
import net
import settings
import tasks

const letters = "abcdefghijklmnopqrstuvwxyz"

// Short words that are all alike make the most pairs. Only the last word has é, so a request for
// that sound has to look at everything.
fn largest_language() -> Text {
  units = letters.char_list().map(letter => "{letter}").join(" ")
  var file = "units: é {units}\nlesson 1: é {units}\nwords:", count = 0
  while file.size < (1 << 20) - 16 {
    file.add(" ")
    for place in [26 * 26 * 26, 26 * 26, 26, 1] { file.push(letters[count / place % 26]) }
    count += 1
  }

  file.add(" ééé")
  file + " ".repeat((1 << 20) - file.size)
}

fn receive(socket: net.Socket) -> Text {
  var bytes = List<u8>()
  received = tasks.limit_waits(30s, () => Udp.receive(socket, edit bytes, 2000))
  if received is not :ok(_, _) { panic("no reply came") }
  bytes.utf8_lossy()
}

// Every phone asks before any reads its reply.
fn check_many_phones(port: net.Port, request: Str, expected: Str) {
  var phones = List<net.Socket>()
  for _ in 0..30 {
    :ok(phone) = Udp.connect("127.0.0.1", port) else panic("there's no socket")
    if Udp.write(phone, request) is not :sent { panic("the request wasn't sent") }
    phones.push(phone)
  }

  for phone in phones {
    reply = receive(phone)
    if reply != expected { panic("wrong reply: {reply}") }
  }
}

fn main() {
  program = Env.get("PROGRAM") else panic("PROGRAM isn't set")
  port = settings.port("PORT") else panic("PORT isn't set")
  io.make_folders("languages")
  io.save("languages/big.txt", largest_language())

  command = exec.any_program(program, ["--listen", "127.0.0.1:{port}", "--languages", "languages"])
  :started(server) = exec.start(command, exec.Start { output: :pipe, error: :inherit })
    else panic("the server didn't start")
  if Exec.stream(server, :output)?.next() is none { panic("the server didn't start") }

  check_many_phones(port, "big {"1,".repeat(252)}1 é", "Words: ééé")
  check_many_phones(
    port,
    "big 1 b",
    "Words: aaab aaba aabb aabc aabd aabe\nPairs: baaa/aaaa abaa/aaaa aaba/aaaa",
  )

  if exec.stop(server, :term, 10s) is not :exited(0) { panic("the server didn't stop cleanly") }
}
