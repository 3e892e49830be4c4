// Runs the built server on real sockets, for the largest sizes and for several addresses.
import exec
import io
import net
import settings
import tasks

const letters = "abcdefghijklmnopqrstuvwxyz"

// Short words that are all alike make the most pairs. Only the last word has é, so a request for
// that sound has to look at everything.
fn largest_language() -> Text {
  units = letters.char_list().map(letter => "{letter}").join(" ")
  var file = "units: é {units}\nlesson 1: é {units}\nlesson 2:\nwords:", count = 0
  while file.size < (1 << 20) - 16 {
    file.add(" ")
    for place in [26 * 26 * 26, 26 * 26, 26, 1] { file.push(letters[count / place % 26]) }
    count += 1
  }

  file.add(" ééé")
  file + " ".repeat((1 << 20) - file.size)
}

// All the words are one family, which has over a billion pairs. Only the last word is new in
// lesson 2.
fn largest_family() -> Text {
  codes = List.filled_by(42_000, n => 0x20000 + n) + List.filled_by(20_000, n => 0x4e00 + n)
  units = codes.map(code => "{Char.of(u32(code)) else panic("each is a Chinese character")}")
  "units: a m {units.join(" ")}\nlesson 1: a {units.join(" ")}\nlesson 2: m\n"
    + "words: a{units.join(" a")} am"
}

// Each sentence is as long as it can be, and all but its last word are n or y.
fn sentence_of_sight_words(number: Int) -> Text {
  number.to_radix(2, 63).replace("0", "n ").replace("1", "y ") + "m."
}

const longest_words: List<Text> = ["ma".repeat(16), "ma".repeat(15) + "me"]

fn most_stars() -> Text {
  var file = "units: a e m n y\nlesson 1: a e m\nsight 1: n y\nwords: {longest_words.join(" ")}"
  var count = 0
  while file.size < (1 << 20) - 140 {
    file.add("\nsentence: {sentence_of_sight_words(count)}")
    count += 1
  }

  file
}

// Quotes are looked for before a word's size is checked, and this word is nearly the group.
fn longest_quote() -> Text {
  run = "b".repeat((1 << 19) - 16)
  "units: '{run}b\nsentence: '{run}'"
}

fn receive(socket: net.Socket) -> Text {
  var bytes = List<u8>()
  received = tasks.limit_waits(30s, () => Udp.receive(socket, edit bytes, 2000))
  if received is not :ok(_, _) { panic("no reply came") }
  bytes.utf8_lossy()
}

// Every phone asks before any reads its reply.
fn check_many_phones(port: net.Port, request: Str, expected: Str) {
  var phones = List<net.Socket>()
  for _ in 0..30 {
    :ok(phone) = Udp.connect("127.0.0.1", port) else panic("there's no socket")
    if Udp.write(phone, request) is not :sent { panic("the request wasn't sent") }
    phones.push(phone)
  }

  for phone in phones {
    reply = receive(phone)
    if reply != expected { panic("wrong reply: {reply}") }
  }
}

fn start_server(port: net.Port, per_minute: Int = 120) -> exec.Child {
  program = Env.get("PROGRAM") else panic("PROGRAM isn't set")
  command = exec.any_program(program, [
    "--listen",
    "127.0.0.1:{port}",
    "--languages",
    "languages",
    "--per-minute",
    "{per_minute}",
  ])
  :started(server) = exec.start(command, exec.Start { output: :pipe, error: :inherit })
    else panic("the server didn't start")
  server
}

fn is_listening(server: exec.Child) -> Bool { Exec.stream(server, :output)?.next() is not none }

fn check_largest_sizes(port: net.Port) {
  io.save("languages/big.txt", largest_language())
  server = start_server(port)
  if not is_listening(server) { panic("the server didn't start") }

  check_many_phones(port, "big {"1,".repeat(252)}1 é", "Words: ééé")
  check_many_phones(
    port,
    "big 1 b",
    "Words: aaab aaba aabb aabc aabd aabe\nPairs: baaa/aaaa abaa/aaaa aaba/aaaa\nMore",
  )
  check_many_phones(port, "big 1 b page 100", "Sorry: the last page is 99")
  check_many_phones(
    port,
    "big 1-2 b new page 99",
    "Sorry: the last lesson adds nothing with that sound",
  )

  if exec.stop(server, :term, 10s) is not :exited(0) { panic("the server didn't stop cleanly") }
}

fn check_largest_family(port: net.Port) {
  io.save("languages/big.txt", largest_family())
  server = start_server(port)
  if not is_listening(server) { panic("the server didn't start") }

  check_many_phones(
    port,
    "big 1-2 a new page 99",
    "Pairs: a\u{20126}/am a\u{20127}/am a\u{20128}/am",
  )
  if exec.stop(server, :term, 10s) is not :exited(0) { panic("the server didn't stop cleanly") }
}

fn check_most_stars(port: net.Port) {
  io.save("languages/big.txt", most_stars())
  server = start_server(port)
  if not is_listening(server) { panic("the server didn't start") }

  check_many_phones(
    port,
    "big 1 m",
    "Words: {longest_words[0]}\nSentence: {"n* ".repeat(63)}m.\nMore",
  )
  check_many_phones(
    port,
    "big 1 m page 99",
    "Sentence: {sentence_of_sight_words(98).replace(" ", "* ")}",
  )
  if exec.stop(server, :term, 10s) is not :exited(0) { panic("the server didn't stop cleanly") }
}

fn check_file_is_refused(port: net.Port, file: Str, description: Str) {
  io.save("languages/big.txt", file)
  server = start_server(port)
  if is_listening(server) or exec.wait_for_end(server) is not :exited(2) {
    panic("{description} wasn't refused")
  }
}

// The phones of src/main.tests all have one address, so this needs real sockets.
fn check_each_address_has_its_own_limit(port: net.Port) {
  io.save("languages/big.txt", "units: a\nlesson 1: a\nwords: a")
  server = start_server(port, per_minute: 1)
  if not is_listening(server) { panic("the server didn't start") }

  for phone in [net.listen_udp("127.0.0.2", port), net.listen_udp("127.0.0.3", port)] {
    if Udp.send(phone, "127.0.0.1", port, "big 1 a") is not :sent {
      panic("the request wasn't sent")
    }

    reply = receive(phone)
    if reply != "Words: a" { panic("wrong reply: {reply}") }
  }

  if exec.stop(server, :term, 10s) is not :exited(0) { panic("the server didn't stop cleanly") }
}

fn main() {
  port = settings.port("PORT") else panic("PORT isn't set")
  io.make_folders("languages")
  check_largest_sizes(port)
  check_largest_family(port)
  check_most_stars(port)
  check_file_is_refused(port, largest_language() + " ", "a file over 1 MiB")
  check_file_is_refused(port, longest_quote(), "the longest quote")
  check_each_address_has_its_own_limit(port)
}
