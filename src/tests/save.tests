// `save`.
import crc
import server/scenarios { read_file, read_file_bytes, run_command, write_file }
import ../main { with_doc }
import ./helpers/commands { listed_numbers, output_of, refusal, save }

test "each save keeps the old contents under the next number" with scenarios {
  with_doc("one\n", () => {
    expect save("two\n") == "saved, and kept the old contents as backup 1\n"
    write_file("draft", "three")
    expect output_of("save doc --from draft") == "saved, and kept the old contents as backup 2\n"
    expect read_file("doc") == "three"
    expect output_of("show doc 1") == "one\n"
    expect read_file("doc.backups/2") == "two\n"
    expect run_command("show doc 3") == refusal("there is no backup 3")
  })
}

test "a new file or an unchanged one needs no backup" with scenarios {
  with_doc("one\n", () => {
    expect output_of("save new", "a") == "saved a new file, so there was nothing to back up\n"
    expect read_file("new") == "a"
    expect save("one\n") == "the file already has these contents\n"
    expect run_command("show doc 1") == refusal("there is no backup 1")
  })
}

test "a new file that's saved from a draft ignores standard input, and lists alone" with scenarios {
  with_doc("", () => {
    write_file("draft", "a\nb\n")
    expect output_of("save new --from draft", "not read\n")
      == "saved a new file, so there was nothing to back up\n"
    expect output_of("list new") == """
      backup  kept at  size  lines  added  lost
        file            4 B      2
      backups use 0 B, within the budget of 10.0 MiB

      """
  })
}

test "a mistaken command line changes nothing" with scenarios {
  with_doc("one\n", () => {
    expect run_command("save doc --from x") == refusal(`"x": no such file or folder`)
    expect run_command("save x/doc") == refusal(`"x/doc.backups": no such file or folder`)
    expect run_command("save .") == refusal(`".": it's a folder`)
    expect run_command("show doc 0").exit_code == 2
    expect read_file("doc") == "one\n"
  })
}

test "a save or a restore uses the newest backup if it has the old contents" with scenarios {
  with_doc("one\n", () => {
    for contents in ["two\n", "six\n"] { _ = save(contents) }
    write_file("doc", "two\n")
    expect output_of(each("save doc", "restore doc 1"), "one\n")
      == "saved, and kept the old contents as backup 2\n"
    expect listed_numbers() == [1, 2] and read_file("doc") == "one\n"

    // An older one that has them won't do.
    expect save("ten\n") == "saved, and kept the old contents as backup 3\n"
  })
}

test "a copy with the file's size and checksum isn't taken for its contents" with scenarios {
  // These differ by the CRC's own polynomial.
  (first, second): (List<u8>, List<u8>) = ([0, 0, 0, 0, 0], [0xf1, 0x76, 0xec, 0x05, 0x01])
  expect crc.crc32c(0, first) == crc.crc32c(0, second)
  with_doc("", () => {
    write_file("doc", first)
    _ = save("next\n")
    write_file("doc", second)
    expect save("next\n") == "saved, and kept the old contents as backup 2\n"
    expect read_file_bytes("doc.backups/2") == second
  })
}
