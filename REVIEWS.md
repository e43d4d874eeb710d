# Reviews

## 2027-01-07, at 35dab48: no bug found
README.md promised too much about parentheses, which is the first item for the owner below.

### What was tried
All of it went through the public calls, from a caller that isn't committed.
- The ticket's eight cases.
- 12,000 drawn tables, against a separate model in Python. They had aliases that differ only in capitals, `ç`, `İ`, the bytes next to A to Z, spaces, suffixes as aliases, and emoticons that look like names. The same 5,997 loaded, and the same 1,701 clashed. `to_emoji`, `convert_emoticons` and `named` agreed on 72,000 inputs each, and every text came back from its names.
- 144,000 calls of `for_device` on 3,000 drawn tables, with tied versions, several spellings, `tones` and fallbacks in a circle. All agreed with a model.
- A real table of 2,810 emoji, from Python's `rich`. It loads, and each of its 3,608 aliases is read in capitals.
- JSON that's empty, cut short or deeply nested, or has odd versions, nulls, or a repeated or misspelled field.
- Texts of about 10 MB: colons, backslashes, names, one joined sequence, flag letters and chat. Each goes through every conversion and `scan` in under a second. 60,000 entries with `tones` load in a second, and the two slow tables under README.md's Limits take about what it says.

### For the owner to decide
Each of these follows from a rule or a limit in README.md or NOTES.md, and could hurt a user.
1. **A word before `)` is safe only if the `)` is part of the emoticon, and a parenthesis is open.** With the emoticon `XD`, `(made in Adobe XD)` becomes `(made in Adobe 😆)`. That fits NOTES.md, and is right for `(lol XD)`. But README.md said that a word that closes a parenthesis is left alone, and the comment on `convert_emoticons` still does. Also, the `:)` in `(great:) see you at 8)` closes the parenthesis, so that becomes `(great:) see you at 😎`.
2. **Names are converted inside addresses and code, now in capitals too.** With the real table, `to_emoji` turns `00:1A:AB:3F:CD:9E` into `00:1A🆎3F💿9E`, `2001:DB8:A:1::1` into `2001:DB8🅰1::1`, and `std::Key::new` into `std:🔑:new`. Text that went through `to_names` first is safe.
3. **Stored text changes when the table does.** With `ok` for 🙆, a typed `:Ok:` is stored as `:\Ok:`. Add `OK` for 🆗, and it comes back with the backslash still in it. A `:Wave:` that was stored as plain text before capitals were read now comes back as 👋.
4. **Some tables that loaded before capitals were read are now refused,** such as one with the alias `P button` and the emoticon `:p`. This is the open question in NOTES.md.
5. **Ordinary text that's spelled as an emoticon is converted, and can't be restored.** `A) yes B) no` becomes `A) yes 😎 no`, `open D: now` becomes `open 🙁 now`, and `if x <3 then` becomes `if x ❤️ then`.
6. **An old device can get an emoji that it can't show.** With 🫶 at 14.0 and no `tones`, a device of 0.6 gets 🫶🏽 as it is. It also gets 🫶 if U+FE0E or a stray joiner follows it.
7. **A simpler emoji can say something else,** unless its row has a `fallback`. On a device of 15.0, the head that shakes "no" becomes 🙂, and the lime becomes 🍋.
8. **`tones` is accepted on an emoji that needs two.** For people holding hands, a toned name gives a sequence with just the first person toned, which isn't one of Unicode's emoji.
9. **A name and an emoticon can overlap.** With `vitamin d` and `D:)`, the text `:vitamin D:)` becomes `💊)` or `:vitamin 🙁`, depending on which conversion comes first.

## 2027-01-08, at cb15295: no bug found
The code is as it was for the review above, so this one looked elsewhere. One sentence of README.md says too much, which is item 10 below.

### What was tried
All of it went through a separate project that got the package by `stet add`, with 16 tasks sharing one table.
- README.md's example prints what it says, and `stet release` passes there.
- The real table of 2,810 emoji, with drawn versions, once with its 1,060 toned rows and once with `tones` in their place. The two agreed on 70,000 calls of `for_device`, and rewriting an answer again changed nothing. Shuffling the rows changed only answers with a keycap, which that table lists in two spellings. `origin_of` was right for 7,139 spellings.
- 30,000 texts built from known parts: real emoji, newer ones that the table lacks (two tones, Emoji 17, a state's flag), Thai, Persian, Hindi, Korean, direction marks, NUL and CR LF. `scan` gave every offset and entry right. Each text came back after going to names three times over and back three times.
- 409,000 different lines of Python's standard library, as ordinary text. All came back from their names. `to_emoji` alone changed 68, as in item 2, and `convert_emoticons` changed 68, most of them rightly and the rest as in items 5 and 12.
- Entries written by `json.encode` load again, and give the same answers for devices. A byte-order mark is accepted. UTF-16, bad UTF-8, half a surrogate pair, two tables in one file, and a misshapen `fallback` or `tones` are refused.
- A chain of 4,000 fallbacks, a listed emoji of 2,000 joined parts, and an entry with `tones` and 40,000 aliases each take under a second.

### For the owner to decide
The numbers go on from the list above.

10. **`):` and `)-:` aren't converted while a parenthesis is open.** `so sad )-: really` is converted, and `(so sad )-: really)` isn't. That fits NOTES.md, and protects `def f( a, b ):`. But "What's proved" in README.md excepts only an emoticon that "begins with letters or digits and a `)`", and says that any other is converted.
11. **`to_emoji` takes the backslash out of a Windows path.** With the real table, `cannot open D:\Books: access denied` becomes `cannot open D:Books: access denied`, and no emoji shows that anything changed. It happens to typed text that's given straight to `to_emoji`, as the demo does.
12. **Parentheses are counted through the whole text, and not beyond it.** An earlier `sorry:(` keeps an `8)` as text, even in a later paragraph. If a text is converted a line at a time, a parenthesis from the line before isn't seen, so `a multiple of 8).` becomes `a multiple of 😎.`
13. **An unknown name can cost a known one its emoji.** Its last colon opens a name, so `:party_parrot:ok:wave:` becomes `:party_parrot🆗wave:`.
14. **Names side by side can merge into another emoji.** With the real table, `:regional_indicator_a::flag_for_united_states:` gives Australia's flag and a stray 🇸. Only `for_device` guards against merging.
15. **A `fallback` covers only its own spelling.** If the head that shakes "no" is listed with and without U+FE0F, and only the first has `"name"`, an old device still gets 🙂 for the second.
16. **A table with a needless U+FE0F doesn't name the usual spelling.** With 👍 listed as 1F44D FE0F and with `tones`, `to_names` turns `👍 👍🏽` into `👍 :+1::skin-tone-4:`.
17. **Item 6 also happens in Japanese and Persian text.** `ﾟ` (U+FF9F) and the non-joiner U+200C count as accents. So `🫶ﾟ･*` reaches a device of 3.0 as it is, though the table has 🫶 at 14.0.
