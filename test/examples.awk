# Writes each example in README.md to folder/exampleN.stet, and its output to folder/exampleN.txt.
/^```stet$/ { count += 1; file = folder "/example" count ".stet"; next }
/^```text$/ { file = folder "/example" count ".txt"; next }
/^```$/ { file = "" }
file { print > file }
