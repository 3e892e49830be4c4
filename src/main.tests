// These tests run the real main on a simulated network and clock.
import tasks
import server/scenarios {
  CommandResult, checkpoint, kill, run_command, send_sigterm, start, udp_connect_to, wait,
  write_bytes,
}
import ./samples

with scenarios

const arguments: List<Str> = ["--listen", "127.0.0.1:8090", "--languages", "languages"]

const small_folder: List<(Str, [u8])> = [
  ("languages/Lug.txt", samples.small_course),
  ("languages/README.md", "not a language"),
]

const shipped_folder: List<(Str, [u8])> = [("languages/lug.txt", samples.shipped_course)]

fn with_server(files: [(Str, [u8])] = small_folder, flags: [Str] = [], scenario: fn()) {
  scenarios.run(main, settings: arguments + flags, files: files, scenario)
}

// Returns an empty text if no reply comes.
fn ask(request: [u8], phone: Str = "phone") -> Text {
  udp_connect_to(phone, 8090)
  write_bytes(phone, request, 100ms).bytes().utf8_lossy()
}

test "a request gets one reply" {
  with_server(() => {
    expect ask("xyz 1-3 m\r\n") == "Sorry: no such language here"
    expect ask("") == ""
  })
}

test "a request that's too long is dropped, and not read in part" {
  with_server(() => {
    expect ask("xyz 1-3 m".pad_end(513)) == ""
    expect ask("xyz 1-3 m".pad_end(512)) == "Sorry: no such language here"
  })
}

test "invisible characters count toward a request's size" {
  with_server(shipped_folder, () => {
    expect ask("lug 1-8 ny" + "\u{200b}".repeat(168)) == ""
    expect ask("lug 1-8 ny" + "\u{200b}".repeat(167)) == samples.readme_exercise
  })
}

test "a language is known by its file's name" {
  with_server(() => {
    expect ask("lug 1-3 x") == "Sorry: that language has no such sound"
  })
}

test "only a .txt file is a language, in any capitals, and even if it's empty" {
  files: List<(Str, [u8])> = [
    ("languages/lug.TXT", samples.shipped_course),
    ("languages/x.txt", ""),
    ("languages/lug.txt.bak", "junk"),
    ("languages/ach", "junk"),
  ]
  with_server(files, () => {
    expect ask("lug 01-08 ny") == samples.readme_exercise
    expect ask("ach 1 a") == "Sorry: no such language here"
    expect ask("x 1 a") == "Sorry: that language has no such sound"
  })
}

// An invisible character could keep an accent from its letter, or make a sigma look final.
test "a language's name is matched without its invisible characters, wherever they are" {
  letters = ["A", "Σ", "E", "\u{301}"]
  at = each(0..=4)
  name = letters[..at].join("") + each("\u{200d}", "\u{3164}") + letters[at..].join("")
  with_server([("languages/{name}.txt", samples.small_course)], () => {
    expect ask("{name} 1 m") == "Words: maama"
    expect ask("aσé 1 m") == "Words: maama"
  })
}

test "each language has its own groups" {
  course = "lesson 1: a n y\nwords: na nya"
  with_server(
    [
      ("languages/one.txt", "units: a n y ny\n{course}"),
      ("languages/two.txt", "units: a n y\n{course}"),
    ],
    () => {
      expect ask("one 1 a") == "Words: na"
      expect ask("two 1 a") == "Words: na nya"
    },
  )
}

test "a reply that's sent back to the server isn't answered" {
  with_server(() => {
    expect ask("Words: maama") == ""
    expect ask("lug 1 m") == "Words: maama"
  })
}

test "the same request gives the same exercise, after others and after a restart" {
  with_server(() => {
    first = ask("lug 1-5 ny")
    expect first.starts_with("Words: nyama nyuma ennyama")
    expect ask("lug 1 m") == "Words: maama"
    expect ask("lug 1-5 ny", phone: "another") == first
    kill()
    start([])
    expect ask("lug 1-5 ny") == first
  })
}

test "teachers who ask for different pages at once each get their own, in any order" {
  requests = ["lug 1-8 ny page 2", "lug 1-8 ny", "lug 1-8 ny page 3", "lug 1-8 ny page 2"]
  second = "Pairs: menya/manya"
  with_server(shipped_folder, () => {
    replies = simulate(only: [], () => tasks.map_index(4, i => ask(requests[i], "phone-{i}")))
    expect replies == [second, samples.readme_exercise, "Sorry: the last page is 2", second]
  })
}

test "teachers who ask at once each get their own class's exercise" {
  requests = ["lug 1 m", "lug 1-2 t", "lug 1-6 k"]
  with_server(() => {
    replies = simulate(only: [], () => tasks.map_index(3, i => ask(requests[i], "phone-{i}")))
    expect replies == ["Words: maama", "Words: tema", "Words: kola\nSentence: Maama ne Kato."]
  })
}

test "an address gets 120 replies in a minute, from whatever ports" {
  with_server(() => {
    for i in 0..120 { expect ask("lug 1 m", "phone-{i % 3}") == "Words: maama" }
    expect ask("lug 1 m", "another") == ""
    wait(1m)
    expect ask("lug 1 m") == "Words: maama"
  })
}

test "--per-minute sets the limit" {
  with_server(flags: ["--per-minute", "2"], () => {
    for _ in 0..2 { expect ask("lug 1 m") == "Words: maama" }
    expect ask("lug 1 m") == ""
  })
}

test "a datagram that isn't a request counts toward the limit, unless it's too long" {
  with_server(shipped_folder, flags: ["--per-minute", "2"], () => {
    for _ in 0..3 { expect ask("lug 1 m".pad_end(513)) == "" }
    expect ask([0xff]) == ""
    expect ask("lug 1 m") == "Words: maama amata"
    expect ask("lug 1 m") == ""
  })
}

fn subscriber_at(address: Str) -> Text? { subscriber(try addr.parse(address)) }

test "subscribers are counted apart" {
  expect subscriber_at("::ffff:192.0.2.1") != subscriber_at("::ffff:192.0.2.2")
  expect subscriber_at("2001:db8::1") != subscriber_at("2001:db8:0:1::1")
  expect subscriber_at("2001:db8::1") == subscriber_at("2001:db8::2")
}

test "the server stops cleanly when it's told to" {
  with_server(() => {
    since = checkpoint()
    send_sigterm()
    expect since.exit_codes() == [0]
  })
}

test "a second server on the same port says so, and the first carries on" {
  with_server(() => {
    second = run_command(arguments.join(" "))
    expect second.exit_code == 1 and second.stdout == ""
    expect second.stderr.ends_with("the address is already in use\n")
    expect ask("lug 1 m") == "Words: maama"
  })
}

test "a socket that fails is told apart from a stop" {
  scenarios.run(main, autostart: false, files: small_folder, () => {
    Udp.receive.answer_next(each(:closed, :malformed))
    expect run_command(arguments.join(" ")) == CommandResult {
      exit_code: 1,
      stdout: "listening on 127.0.0.1:8090\n",
      stderr: "words: the socket failed\n",
    }
  })
}

fn expect_no_start(files: [(Str, [u8])], stderr: Str) {
  scenarios.run(main, autostart: false, files: files, () => {
    expect run_command(arguments.join(" ")) == CommandResult { exit_code: 2, stderr }
  })
}

test "the server doesn't start on a file with a mistake" {
  expect_no_start(
    [("languages/lug.txt", "units: a\nwords: ma")],
    "lug.txt:2: 'ma' has 'm', which isn't listed under units\n"
      + "words: mend the mistakes in lug.txt, and start again\n",
  )
}

test "only the first bad file's mistakes are listed: its units, its typed forms, and then the rest" {
  expect_no_start(
    [
      ("languages/x.txt", "words: mo\ntyped q: z\nunits: a m 3\nwords: |"),
      ("languages/y.txt", "junk"),
    ],
    "x.txt:3: '3' can't be a unit: use letters, with spaces between units\n"
      + "x.txt:2: 'z' isn't listed under units\n"
      + "x.txt:1: 'mo' has 'o', which isn't listed under units\n"
      + "x.txt:4: '|' has no letters\n"
      + "words: mend the mistakes in x.txt, and start again\n",
  )
}

test "the server doesn't start on a file where a tone mark hides a group" {
  file = "units: a á aa m l\nlesson 1: a á m l\nlesson 2: aa\nwords: mála máama"
  expect_no_start(
    [("languages/ton.txt", file)],
    "ton.txt:4: 'máama' has 'aa' if accents are ignored: list 'áa' as a unit, as you wrote it, "
      + "or part the letters with a bar\n"
      + "words: mend the mistakes in ton.txt, and start again\n",
  )
}

test "the server doesn't start on a file with a star in a sentence" {
  expect_no_start(
    [("languages/x.txt", "{samples.with_sight_words}\nsentence: Ma lo*.")],
    "x.txt:8: 'lo*' has '*', which isn't listed under units\n"
      + "words: mend the mistakes in x.txt, and start again\n",
  )
}

test "a stray # is listed once among the other mistakes, and refuses no other line" {
  file = """
    units: a m n#letters
    lesson 1: a m#first # lesson
    sight 1: na
    sentence: Ma ‘na’.
    words: max#ama
    sentence: Ma. words: na
    """
  comment = "to write a comment, start the line with # or put a space on each side of it"
  expect_no_start(
    [("languages/x.txt", file)],
    "x.txt:1: {comment}\nx.txt:2: {comment}\n"
      + "x.txt:4: single quotes look like apostrophes: use double quotes\n"
      + "x.txt:5: {comment}\n"
      + "x.txt:6: the sentence has a heading such as 'words:' in it: start a new line there\n"
      + "words: mend the mistakes in x.txt, and start again\n",
  )
}

test "the server doesn't start unless teachers can name each language" {
  expect_no_start(
    [("languages/.lug.txt", "")],
    "words: the folder has no language file, such as lug.txt\n",
  )
  expect_no_start(
    [("languages/lug 2.txt", "")],
    "words: the name of \"lug 2.txt\" has to be one word, for teachers to type\n",
  )
  expect_no_start(
    [("languages/LUG.txt", ""), ("languages/lug.txt", "")],
    "words: the language of lug.txt has another file too\n",
  )
}

test "invisible characters don't make a name, or tell two apart" {
  (name, complaint) =
    each(("\u{200b}", "has to be one word"), ("l\u{200b}ug", "has another file too"))
  path = "languages/{name}.txt"
  scenarios.run(main, autostart: false, files: [("languages/lug.txt", ""), (path, "")], () => {
    ended = run_command(arguments.join(" "))
    expect ended.exit_code == 2 and ended.stderr.contains(complaint)
  })
}

// Word's lock file holds its user's name, and isn't UTF-8.
const lock_file: List<u8> = [4, 0xff, 0xfe, 0]

test "Word's lock file doesn't stop the server" {
  with_server(
    [("languages/lug.txt", samples.shipped_course), ("languages/~$lug.txt", lock_file)],
    () => { expect ask("lug 1-8 ny") == samples.readme_exercise },
  )
}

test "Word's lock file isn't a language" {
  expect_no_start(
    [("languages/~$lug.txt", lock_file)],
    "words: the folder has no language file, such as lug.txt\n",
  )
}

test "a file that an editor leaves behind changes nothing, whatever it holds" (contents: List<u8>) {
  var files: List<(Str, [u8])> = [("languages/lug.txt", samples.small_course)]
  names = ["", "lug", "ach", "lug 2", "LUG"]
  paths = [".", "~$"].flat_map(prefix => names.map(name => "languages/{prefix}{name}.txt"))
  for path in paths { files.push((path, contents)) }

  with_server(files, () => {
    expect ask("lug 1 m") == "Words: maama"
    for name in ["ach", ".ach", "~$ach"] {
      expect ask("{name} 1 m") == "Sorry: no such language here"
    }
  })
}

test "a name that's only like a lock file's is still a language" {
  name = each("~lug", "$lug", "lug~$")
  with_server([("languages/{name}.txt", samples.small_course)], () => {
    expect ask("{name} 1 m") == "Words: maama"
  })
}
