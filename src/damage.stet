// What can be wrong with a store's files. No kill or power cut causes any of it.
pub type Damage =
  | levels_disagree(second: Int)
  | bad_head
  | bad_slot(file: Text, slot: Int)
  | bad_directory(key: Int)
