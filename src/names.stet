// The name of a lot, a roll or a recipe. Its alphabet has no spaces and no combining marks, so a
// name is one word of a reply, and a Turkish letter has only one spelling.
pub type Name = Text where is_name(it)

fn is_name(text: Str) -> Bool {
  1 <= text.size <= 64 and text.char_list().all(c => is_name_char(c))
}

fn is_name_char(c: Char) -> Bool {
  c is 'a'..='z' | 'A'..='Z' | '0'..='9' | '-' | '_' | '.' | '/'
    or c is 'ç' | 'ğ' | 'ı' | 'ö' | 'ş' | 'ü' | 'Ç' | 'Ğ' | 'İ' | 'Ö' | 'Ş' | 'Ü'
}

// A name can't add a word or a line to a reply.
pub proof fn is_one_word(name: Name) { claim not name.has(' ') and not name.has('\n') }

expect is_name("taş-yıkama/60") and is_name("x".repeat(64))
expect not is_name("") and not is_name("a b") and not is_name("x".repeat(65))
