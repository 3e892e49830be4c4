// Loads a folder of language files.
import io
import system
import unicode
import ./language { Language }
import ./language_file
import ./protocol { Languages }
import ./request

const max_file_bytes = 1 << 20

pub type LoadError = no_languages | bad_name(Text) | same_name(Text) | has_mistakes(Text)

pub LoadError is Shown {
  fn text(self) -> LogLine {
    match self {
      :no_languages => "the folder has no language file, such as lug.txt"
      :bad_name(file) => "the name of {file} has to be one word, for teachers to type"
      :same_name(file) => "the language of {file} has another file too"
      :has_mistakes(file) => "mend the mistakes in {file}, and start again"
    }
  }
}

// Logs each mistake, for the educator.
fn load_file(folder: Path, file: Str) -> Language {
  text = io.read_text("{folder}/{file}", max_file_bytes)
  language_file.parse(text) catch mistakes {
    for mistake in mistakes.all {
      Log.line(system.unquoted_line("{file}:{mistake.line_number}: {mistake.advice}"))
    }

    fail LoadError.has_mistakes(file)
  }
}

// Word keeps a ~$lug.txt in the folder for as long as lug.txt is open.
fn is_hidden(file: Str) -> Bool { file.starts_with(".") or file.starts_with("~$") }

pub fn load(folder: Path) -> Languages {
  var languages: Languages = Map()
  for file in io.list_names(folder) {
    if is_hidden(file) { continue }
    (stem, some(extension)) = file.cut_last('.') else continue
    if not extension.equals_no_case_ascii("txt") { continue }
    name = request.language_name(stem)
    if unicode.words(name) != [name] { fail LoadError.bad_name(file) }
    if languages.has(name) { fail LoadError.same_name(file) }
    languages[name] = load_file(folder, file)
  }

  if languages.is_empty() { fail LoadError.no_languages }
  languages
}
