test look_up {
  "Mary Night", index_guests() => "Mary Night: Mary Knight; Knight, Mary Ann; Mary Smyth; and more"
  "Smith", index_guests()      => "Smith: Ann Smith-Jones; Mary Smyth; Schmidt, Hans"
  "oneal", index_guests()      => "oneal: Sean O'Neill"
  "Brown", index_guests()      => "Brown: nobody"
}
