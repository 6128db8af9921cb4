// What can be wrong with a store's files. No kill or power cut causes any of it.
pub type Damage =
  | levels_disagree(second: Int)
  | bad_head
  | bad_slot(file: Text, slot: Int)
  | wrong_page(file: Text, slot: Int)
  | bad_directory(key: Int)
  | stray_slots

pub fn Damage.message(self) -> Text {
  match self {
    :levels_disagree(second) => "two zoom levels disagree around second {second}"
    :bad_head => "the head file isn't valid"
    :bad_slot(file, slot) => "slot {slot} of {file} is missing or isn't valid"
    :wrong_page(file, slot) =>
      "slot {slot} of {file} is from another moment or another series than the head"
    :bad_directory(key) => "directory page {key} isn't valid"
    :stray_slots => "some slots hold no page that the directory lists"
  }
}
