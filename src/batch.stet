// Reads a batch file, which describes the servers, the files and the night's work.
import ./files { File }

pub data Batch {
  servers: List<Text> = [],
  groups: Set<Text> = Set(),
  lengths: Map<File, Size> = Map(),  // These are the files that exist when the night begins.
}

pub data Mistake { line: Int?, message: Text }

// A Mistake whose line isn't known yet.
type Refusal { message: Text }

pub fn parse(text: Str) -> Batch {
  var batch = Batch {}
  for index, line in text.lines() {
    (statement, _) = line.cut('#')
    batch.add_statement(statement.words().list()) catch e {
      fail Mistake { line: index + 1, message: e.message }
    }
  }

  if batch.servers.is_empty() { fail Mistake { line: none, message: "there are no servers" } }
  batch
}

fn Batch.add_statement(edit self, words: [Str]) {
  match words {
    [] => {}
    ["servers", _, ..] => for word in words[1..] { @add_server(word) }
    ["file", name, length] => @lengths[:plain(@new_file_name(name))] = parse_length(length)
    ["group", name, ..] => @add_group(name, words[2..])
    [keyword, ..] => fail Refusal { message: usage(keyword) }
  }
}

table usage(keyword: Str) -> Str {
  "servers" => "expected `servers NAME...`"
  "file"    => "expected `file NAME RECORDS`"
  "group"   => "expected `group NAME [RECORDS...]`"
  else      => "expected servers, file or group"
}

fn Batch.add_server(edit self, word: Str) {
  name = parse_name(word)
  if @servers.has(name) {
    fail Refusal { message: "there's already a server named {name}" }
  }

  @servers.push(name)
}

fn Batch.add_group(edit self, word: Str, lengths: [Str]) {
  group = @new_file_name(word)
  for index, length in lengths {
    @lengths[:generation(group, index + 1)] = parse_length(length)
  }

  @groups.add(group)
}

fn Batch.new_file_name(self, word: Str) -> Text {
  name = parse_file_name(word)
  if @groups.has(name) or @lengths.has(:plain(name)) {
    fail Refusal { message: "there's already a file or group named {name}" }
  }

  name
}

fn is_name(word: Str) -> Bool {
  not word.is_empty() and word.bytes.all(b => b.is_letter() or b.is_digit() or b is '_' | '-')
}

fn parse_name(word: Str) -> Text {
  if not is_name(word) { fail Refusal { message: "`{word}` isn't a name" } }
  word
}

// A file's name may have several parts, as BANK.AUDIT does.
fn parse_file_name(word: Str) -> Text {
  if not word.split('.').all(is_name) { fail Refusal { message: "`{word}` isn't a file name" } }
  if word.cut_last('.') is (_, some(last)) and last.strip_prefix("G")?.to_u64() is not none {
    fail Refusal { message: "`{word}` is the exact name of a generation" }
  }

  word
}

fn parse_length(word: Str) -> Size {
  refusal = Refusal { message: "`{word}` isn't a number of records" }
  number = word.parse_digits(10) else fail refusal
  Size.of(number) else fail refusal
}
