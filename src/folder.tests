import ./download_list { Download, csv_text, download_list_name }
import ./shipment { Shipment }

// A folder in memory. Its download list is kept as rows, so that a test can edit those.
pub data FakeFolder { rows: List<Download>, files: Map<Text, List<u8>> }

pub fn FakeFolder.of(take shipment: Shipment) -> FakeFolder {
  FakeFolder { rows: shipment.rows, files: shipment.bundle.files }
}

pub FakeFolder is Folder {
  fn read(self, name: Str) -> List<u8> {
    if name == download_list_name { return csv_text(@rows).into_bytes() }
    @files.get(name) else fail io.Error { path: name, reason: :missing }
  }

  fn list_names(self) -> List<Text> { @files.keys() }
  fn is_file(self, name: Str) -> Bool { @files.has(name) }
}
