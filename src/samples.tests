// Helpers that write the lines of a listing, for the tests of several modules.
import system { FileTime }
import time

pub fn file(name: Str, size: Int = 5) -> Text { "-rw-r--r-- 1 ann {size} Mar 14  2009 {name}" }

pub fn folder(name: Str) -> Text { "drwxr-xr-x 2 ann 4096 Mar 14  2009 {name}" }

pub fn link(name: Str, size: Int) -> Text { "lrwxrwxrwx 1 ann {size} Mar 14  2009 {name}" }

pub fn at(text: Str) -> FileTime { FileTime.of(time.parse(text) else panic("not a time")) }
