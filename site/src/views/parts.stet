// What a load or a move is made of. It's a list, so that a narrow screen breaks it between items.

pub view Parts(parts: List<Text>) {
  if parts.is_empty() { return }

  <ul class="parts">
    for index, part in parts key index { <li>{part}</li> }
  </ul>
}
