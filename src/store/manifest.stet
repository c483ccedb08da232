// The manifest, which says which nodes are current. Saving it is what makes a change take effect.
part of store

data Manifest { generation: Size, node_bytes: Size, trees: Map<Text, Tree> }

Manifest is Bytes { is_saved = true }

fn Store.commit(edit self, home: Home) {
  claim before io.Folder.save(_, _, _) { NodeFile.sync returned _ }
  claim if succeeds { io.Folder.save returned _ }

  @file.sync()
  manifest = Manifest { generation: @generation, node_bytes: @file.size(), trees: @trees }
  encoded = bytes.encode(manifest)
  contents = concat([crc.crc32c(0, encoded).be_bytes(), encoded])
  home.folder().save(home.resolve(manifest_name), contents)
}

fn read_manifest(home: Home) -> Manifest {
  contents = manifest_bytes(home) else fail FolderError.no_catalog
  damaged = Damaged { file: home.name_of(manifest_name), offset: 0 }
  checksum = contents.be32(0) else fail damaged
  if crc.crc32c(0, contents[4..]) != checksum { fail damaged }

  bytes.try_decode<Manifest>(contents[4..]) else fail damaged
}

// Returns none if the folder has no store, and fails if it has one that has lost its manifest.
fn manifest_bytes(home: Home) -> List<u8>? {
  home.manifest_contents() catch e {
    // It takes a listing to tell those two apart.
    if e.reason is not :missing or not home.can_be_listed() { fail e }
    if not has_used_nodes(home) { return none }

    // A reader has no lock, so the store may have been made and filled since it first looked.
    home.manifest_contents() catch io.Error { reason: :missing, .. } {
      fail FolderError.lost_manifest
    }
  }
}
