// Keeps a class in one file. Its folder is private, since the file shows how everyone voted.
import io
import json
import ./class { Class }

pub type StorageError = no_class | damaged(Text)

pub StorageError is Shown {
  fn text(self) -> Text {
    match self {
      :no_class => "there's no class here yet: start one with `exhibit join NAME...`"
      :damaged(reason) => "class.json is damaged, and was left as it is: {reason}"
    }
  }
}

pub fn load(folder: Path) -> Class {
  saved = io.read("{folder}/class.json") catch io.Error { reason: :missing, .. } {
    fail StorageError.no_class
  }

  decode(saved)
}

// Saves an empty class, unless the folder has a class already.
pub fn start(folder: Path) {
  io.make_private_folders(folder)
  io.update("{folder}/class.json", saved => {
    if saved is some(bytes) { copy bytes } else { encode(Class.new()) }
  })
}

// Applies a change while other runs wait, and returns its message. If it fails, nothing is saved.
pub fn change<E>(folder: Path, apply: pure fn(edit Class) -> Text fails E) -> Text {
  if not io.exists(folder) { fail StorageError.no_class }
  var message = ""
  io.update("{folder}/class.json", saved => {
    var class = decode(saved else fail StorageError.no_class)
    message = apply(edit class)
    encode(class)
  })

  message
}

fn decode(saved: [u8]) -> Class {
  json.decode_saved<Class>(saved) catch e { fail StorageError.damaged("{e}") }
}

fn encode(class: Class) -> List<u8> { "{json.pretty(json.encode(class))}\n".into_bytes() }
