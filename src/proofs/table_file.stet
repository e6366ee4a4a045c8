// A lemma for the rule that a reader accepts each valid file.
part of table_file

// Validity doesn't depend on the order of a Map's entries.
proof fn equal_file_is_valid(file: TableFile, other: TableFile) {
  require file.tag == other.tag, file.resources == other.resources, other.is_valid()
  claim file.is_valid()

  prove every id: Id {
    every config: Config {
      file.resources.value(id, config) == other.resources.value(id, config)
    }
  }
}
