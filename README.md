# Web Address Anatomy

A page that takes a link apart without opening it, and says which host a click would contact first.

Paste or drop a link, or a message with one in it, anywhere on the page, or pick an example. Its scheme, user name, host, port, path, query and fragment are colored and labeled. Click a parameter, or an encoded piece of the path or fragment, to peel off one layer of percent encoding, Base64 or Proofpoint's wrapping. If that uncovers another address, it's laid out below and can be peeled in its turn. Numbered notes explain names planted before an at sign, international and look-alike hosts, disguised IP addresses, dot segments, repeated parameters and invisible characters. The summary at the top has the first host, which breaks only at its dots unless one label is too wide, and a tree of the nested ones, with the titles of their warnings. "Copy a report" writes up what you've uncovered, for a ticket.

It's written in Stet, whose pages are experimental, and has been tried only in Chromium. There's no server. The tests need Node 22.15 or later, and Chromium.

    stet run --watch                 # serves the page
    stet prove --thorough            # proves the claims
    stet test --thorough --scripts   # runs the tests
    stet release                     # writes the site to site/dist

## A link in a message

What's pasted is searched as a message if it isn't a web address as it stands. It's also searched if it has white space or `<` inside it and a link begins anywhere after that, unless its first word has a scheme other than http or https. The first word ends at that white space or `<`. Spaces, brackets or quotes that are ignored round an address aren't inside it.

- The link begins at the first `http://` or `https://`, in any case, that comes straight after white space, `<`, `(`, `[`, `"` or `“`. White space is Unicode's, so it includes line breaks and no-break spaces.
- It ends before the next white space, `<`, `>`, `"` or `”`, or with the text. One that begins after `[` ends before `]` at the latest. Any run of `.,;:!?)` at its end is left out.
- It's laid out and peeled as if it had been pasted by itself, and the text round it is shown as ignored. The summary and the report say that it was picked out.
- If another link begins in the same way, even inside the first or the same link again, no host is named. An http or https address at the start of the message counts as a link, however its slashes are spelled. All of the text is shown as ignored, and the page asks for one link at a time.
- A link isn't picked out if an at sign or `%40` follows it in the same word. Nor is it if it has no path, query or fragment, and an at sign follows it, however far on, before any `/`, `\`, `?` or `#`. A click on `https://bank.example @evil.example/` contacts evil.example, and nothing tells that from an honest `https://a.example or ann@b.example`. So no host is named, all of the text is shown as ignored, and the page asks for the link by itself.

A peeled layer is never searched.

## The kinds of layer

Each takes one click, at any depth. The plate and the report name the kinds that came off, in order.

- **Percent encoding.** Each `%` with two hex digits becomes that byte.
- **Base64,** in a parameter's value, a path segment or a piece of the fragment, once its percent encoding is off. All of it has to be Base64, with `+/` or `-_` and with or without padding, after any leading `a1`, which Bing adds. It has to decode to UTF-8 text that begins with `http://` or `https://`, in any case, or would after more percent or Base64 layers. Padding doesn't make such a piece a parameter's name.
- **Proofpoint v2,** in a parameter `u` that holds no `%`, where the path is `/v2/url`. Each `_` becomes `/`, and each `-` with two hex digits becomes that byte.
- **Proofpoint v3,** where the path begins `/v3/__`. The path from `/__` is one piece, which opens all the text up to `__;`, even if that's in the query. Each `*` stands for the next of the bytes that are in Base64 between `__;` and `!`, and `**` with a letter, a digit, `-` or `_` for a run of 2 to 65. If `__;` is missing or repeated, or the bytes can't be read or aren't used up exactly, the plate says that the wrapper is cut short or damaged, and names no host. Damaged or not, the link's own query pieces keep their color, but can't be peeled, get no tag and aren't counted as wrapped up.

A layer with no scheme and no leading slashes is an address only if its host has no ASCII punctuation but `.`, `-` and `_`, and isn't followed by `://`. Otherwise it's just decoded text. That goes for the host both as it's written and as a browser reads it, so one that still holds a `%` takes another click. Such text can still keep an address round it from opening, as an address with two readings does.

Proofpoint's two are read only in an address whose host is urldefense.com, urldefense.us or urldefense.proofpoint.com.

## The rules that it keeps

The proofs are about the values that the page is given to draw. For every rule, it's only tested that the page draws those values, that each button calls the right function, and that nothing panics or hangs. The notes, the report and the summary's layout are only tested too. REVIEWS.md has more inputs that could mislead.

**The colored pieces join back into exactly what was pasted.**
- Proved: this holds for any text, counting what's shown as ignored. A nested address's pieces join into the layer that it was read from. The pieces of each color join into that part of the address, so a host always gets its piece.
- Only tested: where the user name gives way to the password, where a path or a fragment is cut into pieces, and that selecting the pieces gives the link.

**A paste or a drop replaces the whole link and closes what was peeled,** anywhere in the window, wherever the caret is and whatever is selected. White space alone changes nothing, and nor does a drop with no text, such as a file.
- Proved: the paste handler passes on exactly the pasted text, unless that's blank.
- Only tested: that a drop is taken in the same way, that the text then replaces the old link and its layers, and that the browser doesn't also put it into the field.

**A link that's picked out gets the same host, parts and layers as when it's pasted by itself.** Here a link is just what "A link in a message" says it is. So one that comes straight after `=` or `'` isn't counted, and what's picked out may be only the start of what the sender wrote.
- Proved: it's the only link in the text, it begins and ends where those rules say, and it's laid out from its own text alone. A second link is reported exactly when there is one, and then no host is named. A lone link is picked out unless an at sign follows it as those rules say, and then no host is named.
- Only tested: that it isn't searched again when it's pasted by itself.

**A link pasted by itself, with no white space or `<` inside it, is read whole.** Words that a link follows aren't, unless the first has another scheme.
- Proved: text is read whole exactly when it has no link or isn't a message, as "A link in a message" says. So an address with no white space or `<` inside it is never searched. A peeled layer is always read whole.
- Only tested: which first words have another scheme, and so are left unsearched.

**Text before the at sign in the host section is never presented as the host.**
- Proved, of every address: the host and port hold no at sign. The host section ends at the first `/`, `?` or `#` (or `\` in a web address), and nothing before it can swallow an at sign. So whatever is planted between a leading `https://` or `http://` and an at sign comes before the host.
- Proved, of a link that's picked out: its own host section doesn't run on to an at sign anywhere later in the message, and no at sign or `%40` follows it in the same word. An address inside it can still be cut short, as "What to know" says.
- Only tested: recognizing other schemes and spellings, whether a link that isn't a web address has a host section, and which characters outside ASCII are ignored round an address.

**Peeling doesn't turn a user name into a host.** The proofs cover one piece and its own layers.
- Proved: if a piece's value is `https://` or `http://`, a name and an at sign, then the host comes after that at sign or isn't named, however many layers are off. This leaves out a name that begins with a space or a control character, and a layer that isn't UTF-8. In a Proofpoint wrapper, the value is the wrapped text.
- Proved: no host is named if peeling has put a `/`, `\`, `?` or `#` into the user name of an earlier layer. This leaves out a layer whose scheme and slashes were still encoded, as in `https%3A%2F%2Fa.example%2F@ann`.
- Proved: no host is named for a piece like the first in `?https://bank.example&x@a.example`. That's a piece with no name, which ends in its host section, and after which an at sign comes before any `/`, `?` or `#`.
- Only tested: what's done if that piece is a named parameter, or if the later at sign is encoded, even as a star or in Base64. So is everything about an address further in, which peeling the outer one also decodes. That has known gaps, as in `?u=https://t.example/%68ttps://bank.example%3F@evil.example`, which names bank.example.

**The page names the host that a click contacts first.**
- Proved: an http or https address gets a host exactly when its host can be read and its port is valid. The name comes from the host alone, and the port is the one written, or else 80 or 443. The verdict gives both, and a nested address's sentence quotes that address's own host.
- Only tested: reading a host's spelling as a name or an IP address, which decides the name that you see. So are the shortening of a long host in a sentence or in the tree, the host that an app is given, and whether a `file:` link, or a bare word or number, names a host.

**Text that isn't an address has no user name, host or port,** unless a link is picked out of it. What stands in their place is one piece, labeled "text", and gets no note about a user name. An address that's merely broken keeps its labels.
- Proved: no piece of such text is colored as a user name, password, host or port.
- Only tested: which texts get that verdict, and that their parameters can still be peeled.

**No nested host is named from text that dot segments remove.** In `/https://bank.example/../evil.example`, the `..` removes the segment that holds bank.example. So that address isn't opened, no host is named for it or for any inside it, and its plate says why. This holds however the address and the dots are spelled, and in the paths of nested addresses too. In a message, though, a final `..` isn't part of the link, and removes nothing. The pieces stay as written, and only the note gives the path that results. Dot segments that leave the host's segment in place change nothing.
- Proved: a segment counts as removed exactly when it's a dot segment or the later ones climb out of it. No address is opened if any of its host counts as removed.
- Only tested: recognizing dot segments, and following the removed text into the pieces, their layers and the addresses inside them.

**Repeated parameters keep their order.**
- Proved: the query is cut at every `&`, into pieces in the order written. Every position of a name is found, in rising order, and the plates are in the order of their pieces.
- Only tested: reading the names, and the values that the note lists.

**Each click takes off one layer, of one kind.**
- Proved: a click takes at most one layer off its piece, and none off any other. It does take one if the piece is in a path, a fragment or a query, and is still percent encoded or has been found to be a layer of another kind. This leaves out a piece that already shows an address, a damaged wrapper and a v3 link's query.
- Proved: each peeled piece has one plate. Its first layer is the piece without its tabs and line breaks, or else the wrapped text, and each later layer is one decoding of the one before. Base64 comes off only text that has no `%`. A Proofpoint layer comes off first, and decodes its own escapes and no percent escape.
- Proved: a nested address is read from its plate's last layer. The tree and the report are made from the pasted address and the plates' addresses, and no others.
- Proved: putting back restores one layer, and closing restores them all. Both close the pieces inside that one, and leave all others alone.
- Proved: a nested address with no scheme or slashes has no ASCII punctuation but `.`, `-` and `_` in its host as it's written, and no `://` after it.
- Only tested: which tokens hide a link in Base64, which byte a v2 escape stands for, the size of each run of stars, and the names given to the kinds.
- Only tested: which layers count as addresses, and so that honest links open. It's proved that a valid http or https address opens unless an at sign, a dot segment or a damaged wrapper puts it in doubt, but the claims would let every piece be doubted.

**A layer is read as Proofpoint's only if the address that holds it has one of its three hosts.**
- Proved: this holds for the pasted address and each nested one. A v3 layer is decoded only if its stars use up its bytes exactly. A wrapper that's found to be damaged gives no address. Once a v3 wrapper is found, damaged or not, no piece of that address's query can be peeled. Its fragment still can.
- Only tested: finding a wrapper's piece, text and bytes, and so that any wrapper opens at all. The function that reads v3 is proved to refuse text unless it has `__;` just once, but it's only tested that such a wrapper is then called damaged. It's also only tested that a v3 link's query pieces get no tag and aren't counted.

**No peeling changes the first host.**
- Proved: peeling, putting back and closing leave the pasted address as it was.

**A link can't write its own sentences into the report.** Whatever the report takes from a link, even an app's scheme, is between backticks, and a backtick in it is written `‹U+0060›`. A port is given as a plain number.
- Only tested: all of this. A character that merely looks like a backtick is left as it is.

**Nothing that's pasted or dropped is ever opened, sent, saved or made clickable.** package.stet denies the page's code the network, navigation, links and storage, and the compiler checks that. That the browser doesn't open a drop by itself is only tested, by test/drops.mjs. The page can stop that only once its script has loaded.

Three scripts compare the built page with Chromium's own parser:
- test/against_chromium.mjs compares the host and port of 6,000 awkward links, and of some hundreds in sentences.
- test/peel_against_chromium.mjs peels over a thousand nested links, a click at a time. It checks that what Chromium takes for a user name is never shown as a host, and that a host in a path is named just when Chromium keeps it there.
- test/encodings_against_chromium.mjs compares hosts and dot segments for some hundreds of links in Base64 and in Proofpoint's wrappers.

## What to know

- The page can't see redirects. A nested address is only somewhere that the outer host might send you.
- Peeling stops at an address, and goes on in that address's own pieces. If decoding would turn a visible user name into a host, as in `#https://bank.example%2F@a.example`, the page says so and names neither. If that user name is further in, the address round it isn't opened either, and nor is an encoded one with a visible at sign more than eight addresses in.
- The same goes if an `&` cuts an address off before an at sign, as in `?https://bank.example&x@a.example`. The exception is a named parameter with the at sign in another one's value, since nearly every site cuts at the `&`. So `?next=https://a.example&email=ann@b.example` names a.example, and `?u=https://bank.example&x=@evil.example` names bank.example. The plate and the report add a remark, and the tree doesn't.
- An at sign that an encoder has left alone in a nested path doesn't hide the host. `?u=https%3A%2F%2Fbank.example%2F@evil.example` names bank.example, which is right once it's decoded.
- A nested address is read with a layer off, so an encoded slash in its path then counts as a slash. A host is left unnamed if the dot segments remove it either from that address as it's shown, or from what the outer path leaves of it.
- In a link to an app, a backslash after a dot segment ends it, as in Chromium. The URL Standard says otherwise.
- Tabs and line breaks stay in the colored pieces, but are dropped before a piece is peeled, as a browser drops them.
- If a parameter's name is encoded, each listed layer shows the name, the `=` and the value. Other parameters list only the value, and Copy always takes only the value.
- An address that follows other text in a layer isn't spotted, as in `?v=1.2;next=https%3A%2F%2Fb.example`, or the fallback link of an Android app link.
- A parameter's name isn't searched for an address, so none is spotted in `?//b.example/?q=1` or `?https%3A%2F%2Fb.example=`.
- Only those four kinds are peeled. So an address isn't spotted in JSON, even if that's in Base64, or in any other wrapper, such as one that's compressed or encrypted. Percent decoding leaves a `+` as it is. Bytes that aren't UTF-8 are shown as �. The "Address inside" tag looks eight layers ahead, or any number once it comes to Base64, and you can peel deeper.
- A click that opens an address that wasn't encoded names no kind. A v2 `u` with none of Proofpoint's escapes is an ordinary parameter.
- A `/` in Base64 still ends a path segment, so only the start of such a link is shown. If reading on through the later segments would bring its host section to an at sign, or leave it open after eight of them, no host is named. Nor is one if dot segments remove any of a Base64 layer.
- Proofpoint's hosts count under any scheme or port and however they're spelled, even with a final dot, but their subdomains don't. Its paths count only as they're written, so `/x/../v2/url` doesn't.
- In v3, a missing `!` counts as damage, and so does another v3 link inside with its `__;` unescaped. A `__;` in the fragment is ignored. Two stars before any character that marks no run are two single stars. If dot segments remove the bytes, each segment with a star counts as removed.
- Text with no scheme is read as an address bar would read it. Spaces, brackets or quotes round a link are shown as ignored.
- A link that's wrapped over lines has to be pasted by itself. In a message it ends at the first line break, which may be before its real host.
- White space still ends a link that has a path, so an address inside it may be cut short. `see https://t.example/?u=https://bank.example @evil.example` names bank.example for `u`. So does a quote in place of that space, if the at sign is spelled some other way than `@` or `%40`, such as `%2540`.
- A leading `Link:` is still a scheme, so `Link: https://a.example` is taken for a link to an app.
- A link with no scheme, or one that's wrapped just before a nested link, may be taken for a message. `t.example/?q=see https://b.example` names b.example, and `https://t.example/?u=` with `https://b.example` on the next line counts as two links.
- A message that begins with its only link is all taken for that link.
- The notes are about the link that's picked out. An invisible character in the text round it gets its sign, but no warning.
- Only the words of a rich-text link are read, and not its target.
- A link can't be pasted in two halves. Typing edits the link that's there. Editing the field closes what was peeled, and the browser turns its carriage returns into line feeds.
- Browsers differ on odd hosts. The page names some international ones that Chromium refuses, such as those with a misplaced joiner, or with letters of both directions in one label. It calls a host broken if it has a space, or an international label of over 63 characters, which Chromium may still parse.
- The list of look-alike letters is short. A link with no warning isn't thereby safe.

## The code

In site/src/, rules/ splits, reads and peels addresses, notes/ and words/ put the results into sentences, bench.stet has the state, views/ draws it, and drops.stet hears what's dropped.

It uses Stet's look, icons, toasts and tree view. It leaves out data_table, since parameters are shown in place and mustn't be sorted; code_view, whose tokens can't be labeled or clicked; tooltips, since every label is always in view; and uploads, whose drop zone takes only files.
