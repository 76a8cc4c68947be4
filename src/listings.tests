import system { FakeDisk }

with Fs, Disk, FileInfo, FileControl = FakeDisk.new()

fn stems_listed(below: [Text] = []) -> List<Text> {
  read("site/bay", io.Folder.open_or_create("site/bay"), below).by_stem.keys()
}

fn stems_listed_in(text: Str) -> List<Text> {
  Fs.files["site/bay/a/weights.csv"] = copy text.bytes
  stems_listed(["a/weights.csv"])
}

test "a listed path is taken from its sheet's folder" {
  io.make_folders("site/bay")
  cells = [
    "1.wav",
    "b/2.FLAC",
    "b/2.wav.flac",
    "./3.wav",
    "../c//4.wav",
    "{io.real_path("site/bay")}/5.wav",
    "6.txt",
    "../../7.wav",
    "../../bay2/8.wav",
  ]
  expect stems_listed_in("weight,path\n" + cells.map(cell => "1,{cell}\n").join(""))
    == ["a/1", "a/b/2", "a/3", "c/4", "5"]
}

test "a sheet without both columns lists nothing" {
  expect stems_listed_in(
    each("", "path\n1.wav\n", "weight,file\n1,1.wav\n", "path;weight\n1.wav;1")
  ) == []
}

test "a sheet that a spreadsheet has saved still lists its files" {
  expect stems_listed_in("\u{feff}\"Path\", Weight,note,note\r\n\"1.wav\",2,,\r\n2.wav,3")
    == ["a/1", "a/2"]
}

test "a spoiled row doesn't hide the rows around it" {
  spoiled = each("total", "1,,,,", "1,5\" pipe", "1,\"unclosed", "1,\"a\"b", "a\rb")
  expect stems_listed_in("weight,path\n1,1.wav\n{spoiled}\n1,2.wav\n") == ["a/1", "a/2"]
}

test "the folders above count only on a first run" {
  Fs.files["weights.csv"] = concat(["path,weight\nsite/bay/1.wav,2\nsite/cove/2.wav,2\n"])
  Fs.files["site/weights.csv"] = concat(["path,weight\nbay/a/3.wav,2\n4.wav,2\n"])
  expect stems_listed() == ["a/3", "1"]
  Fs.files["site/bay/fairsample.ledger"] = []
  expect stems_listed() == []
}

test "a failing disk isn't taken for a sheet that lists nothing" {
  Disk.read_at_yielding.answer_next(:failed(:other))
  expect stems_listed_in("path,weight\n1.wav,2\n") fails io.Error { reason: :other, .. }
}
