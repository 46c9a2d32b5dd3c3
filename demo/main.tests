test look_up {
  "Smith", index_guests() => "Smith [SMA0 SMAT]: Smyth, Schmidt"
  "oneal", index_guests() => "oneal [ANAL]: O'Neill"
  "Brown", index_guests() => "Brown [BRAN]: nobody"
}
