// Splits a saved listing into lines.
import system

// Bytes that aren't UTF-8 are kept, in the same form as in a file's name.
pub fn lines(contents: [u8]) -> List<Text> {
  system.decode_file_name(contents).lines().map(line => Text(line))
}
