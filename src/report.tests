import system { FileTime }
import ./samples { a_file, a_folder, a_link, file, folder, link, report_on, tree_of }

fn last_note(lines: List<Text>, files: List<(Text, Facts)>) -> Text {
  report_on(lines, tree_of(files)).last()?.note else panic("there's no item")
}

test "a change says what was listed, and what's there now" {
  (line, facts, note): (Text, Facts, Text) = each(
    (file("a"), Facts { ..a_file(), kind: :pipe }, "was a file, now a pipe"),
    (
      "srw-r--r-- 1 ann 0 Mar 14  2009 a=",
      Facts { ..a_file(), kind: :char_device },
      "was a socket, now a character device",
    ),
    (
      "prw------- 1 ann 0 Mar 14  2009 a|",
      Facts { ..a_file(), kind: :pipe },
      "permissions were 600, now 644",
    ),
    ("-rwSr--r-- 1 ann 5 Mar 14  2009 a", a_file(), "permissions were 4644, now 644"),
    (link("a -> b", 1), a_link("c"), `was "a -> b", now leads to "c"`),
    (
      "-rw-r--r-- 1 ann 5 2009-03-14 10:26:52.500000000 +0100 a",
      a_file(),
      "date was 2009-03-14 10:26:52.500000000 +0100, now 2009-03-14 10:26:53.000000000",
    ),
    (
      file("a"),
      Facts { ..a_file(), modified: FileTime.from_seconds(1 << 40) },
      "date was Mar 14 2009, now 1099511627776 s from 1970",
    ),
  )
  expect last_note([line], [("a", facts)]) == note
}

test "an entry that wasn't compared says why" {
  in_folder: List<Text> = [folder("d"), "./d:", file("a")]
  expect last_note(in_folder, [("d", a_file())]) == "its folder is no longer a folder"
  expect last_note(in_folder, [("d", a_link("."))])
    == "its folder is now a link, which isn't followed"
  expect last_note([file("d/a")], []) == "its name has a slash in it"
  expect last_note([file("a"), file("a", 6)], [("a", a_file())]) == "line 1 lists the same name"
  expect last_note([file("?")], "èéêëì".char_list().map(letter => ("{letter}", a_file(6))))
    == `could be "è" or "é" or "ê" or 2 more`
  expect last_note([file("?"), file("?")], [("é", a_file())])
    == `could be "é", but so could another entry`
}

test "a name can't split a line or control a terminal" {
  expect escape("é\t\n\u{1b}[0m\\") == `é\011\012\033[0m\\`
  expect escape(system.decode_file_name([0xff])) == `\377`
}

test "an escaped name has no control characters" (raw: List<u8>) {
  expect not escape(system.decode_file_name(raw)).has_controls()
}
