// With so few letters, passwords often overlap each other and the text.
type Letter = a | b | c

fn spell(letters: [Letter]) -> Text { letters.map(letter => letter.name).join("") }

fn find(secrets: [Text], text: Str) -> Int? {
  var passwords = List<Password>(), borrowed = List<read Password>()
  for index, secret in secrets { passwords.push(Password(index + 1, secret)) }
  for password in passwords { borrowed.push(password) }
  Scanner(borrowed).find_in_output(text)
}

test "a password is found anywhere in a text" {
  secrets: List<Text> = ["tulip", "tulip-41", "rose"]
  expect find(secrets, each("rose", "roses", "primrose", "a rose here")) == 3
  expect find(secrets, each("", "ros", "tuli", "Rose")) is none
  expect find([], "anything") is none
}

test "a password is found however often it has been percent-encoded" {
  secrets: List<Text> = ["rose", "tu!ip %41"]
  line = each("tu%21ip%20%2541", "tu%2521ip%2520%252541", "%74u!ip %2541", "100% tu%21ip %2541%")
  expect find(secrets, "first\n{line}\nlast") == 2
  expect find(secrets, each("tu%21ip", "tu%22ip%20%2541", "ro%se", "%", "%2525")) is none
}

test "matches a search for each password in turn" (
  words: List<List<Letter>>,
  letters: List<Letter>,
) {
  secrets = words.map(word => spell(word))
  text = spell(letters)
  if find(secrets, text) is some(line) {
    expect text.contains(secrets[line - 1])
  } else {
    expect secrets.all(secret => not text.contains(secret))
  }
}
