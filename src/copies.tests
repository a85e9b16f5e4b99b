import system { FakeDisk }

with Fs, Disk, FileInfo, FileControl = FakeDisk.new()

test "an archive that's mounted in a read-only copy is left as it was" {
  io.make_folders("copy/a")
  io.make_folders("copy/mounted")
  Fs.mount("copy/mounted")
  io.save("copy/a/part", "particles")
  io.save("copy/mounted/part", "particles")
  for folder in ["a", "mounted", ""] { file_details.chmod(system.any_path("copy/{folder}"), 0o555) }

  expect remove("copy") fails io.Error { reason: :busy, .. }
  expect file_details.metadata("copy/mounted", follow: false)?.mode == 0o555
  expect io.exists("copy/mounted/part") and not io.exists("copy/a")
}
