expect letters_in("j z") == ['J', 'Z']
expect letters_in("p, P; 7 l g n") == ['P', 'L', 'G']
expect letters_in("aZ") == ['A', 'Z']
expect letters_in("").is_empty()
expect letters_in("@[`\{ 7 é ß ı ſ Ｑ Я 🐂").is_empty()
