# Web Address Anatomy

This page takes a link apart without opening it, and says which host a click would contact first. It's for someone, such as a support engineer, who has been sent a long or suspect link and wants to understand it.

The page colors and labels the link's scheme, user name, host, port, path, query and fragment. Links often carry other addresses inside them, under layers of encoding, and you can peel those off a click at a time. Numbered notes explain names planted before an at sign, international and look-alike hosts, disguised IP addresses, dot segments, repeated parameters and invisible characters.

## How to run it

It's written in Stet, whose pages are experimental, and it has been tried only in Chromium. There's no server. The tests need Node 22.15 or later, and Chromium.

    stet run --watch                 # serves the page at http://127.0.0.1:8080
    stet prove --thorough            # proves the claims
    stet test --thorough --scripts   # runs the tests
    stet release                     # writes the site to site/dist

### An example

1. Open the page, and paste this link anywhere on it.

       https://click.example/go?to=https%3A%2F%2Fbank.example%40evil.example%2Flogin

   The summary at the top says "A click would first contact click.example", and "1 address is still wrapped up, in the parameter to."
2. Click the piece that begins `?to=`, which is tagged "Address inside · click to peel". A box headed "Inside the parameter to" opens below, with `https://bank.example@evil.example/login` laid out in it.
3. Read that box. It warns "The name before the @ is not the host", and ends "If you were sent on to this address, it would contact evil.example." The summary now has a tree, with evil.example under click.example.
4. Click "Copy a report" to get all this as text, for a ticket.

You can also drop a link on the page, paste a whole message that has one in it, or pick one of the page's own examples.

### The words used here

- A **piece** is one colored stretch of an address, such as a parameter or a segment of the path.
- A **layer** is one round of encoding on a piece, or the text that shows when that comes off. You can peel a parameter, or an encoded piece of the path or the fragment.
- A **plate** is a box that shows the pasted address, or what peeling one piece has uncovered.
- The **host section** is the user name, the host and the port together.
- A **dot segment** is a `.` or `..` in a path.
- A **wrapper** is what Proofpoint's mail filter puts round a link. It comes in two versions, v2 and v3.
- A **message** is pasted text that has other words round its link.

## The rules that must always hold

The proofs are about the values that the page is given to draw. For every rule, it's only tested that the page draws those values, that each button calls the right function, and that nothing panics or hangs. The notes, the report, the summary's layout and the reason that's given for an unnamed host are only tested too.

**The colored pieces join back into exactly what was pasted.**
- This is proved for any text, counting what's shown as ignored. A nested address's pieces join into the layer that it was read from. The pieces of each color join into that part of the address, so a host always gets its piece.
- It's only tested where the user name gives way to the password, where a path or a fragment is cut into pieces, and that selecting the pieces gives the link.

**The page names the host that a click contacts first, and no peeling changes it.**
- It's proved that an http or https address gets a host exactly when its host can be read and its port is valid. The name comes from the host alone, and the port is the one written, or else 80 or 443. The summary gives both, and a nested address's sentence quotes that address's own host. Peeling, putting back and closing leave the pasted address as it was.
- Reading a host's spelling as a name or an IP address, which decides the name that you see, is only tested. So are the shortening of a long host in a sentence or in the tree, the host that an app is given, and whether a `file:` link, or a bare word or number, names a host.

**Text before the at sign in the host section is never presented as the host.**
- It's proved of every address that the host and port hold no at sign. The host section ends at the first `/`, `?` or `#` (or `\` in a web address), and nothing before it can swallow an at sign. So whatever is planted between a leading `https://` or `http://` and an at sign comes before the host.
- It's proved of a link that's picked out of a message that its own host section doesn't run on to a later at sign, and that no at sign or `%40` follows it in the same word. An address inside it can still be cut short, as the limits below say.
- Recognizing other schemes and spellings is only tested. So are whether a link that isn't a web address has a host section, and which characters outside ASCII are ignored round an address.

**Peeling doesn't turn a user name into a host.** The proofs cover one piece and its own layers.
- It's proved that if a piece's value is `https://` or `http://`, a name and an at sign, then the host comes after that at sign or isn't named, however many layers are off. This leaves out a name that begins with a space or a control character, and a layer that isn't UTF-8. In a wrapper, the value is the wrapped text.
- It's proved that no host is named if peeling has put a `/`, `\`, `?` or `#` into the user name of an earlier layer. This leaves out a layer whose scheme and slashes were still encoded, as in `https%3A%2F%2Fa.example%2F@ann`.
- It's proved that no host is named for a piece like the first in `?https://bank.example&x@a.example`. That's a piece with no name, which ends in its host section, and after which an at sign comes before any `/`, `?` or `#`.
- It's only tested what's done if that piece is a named parameter, or if the later at sign is encoded, even as a star or in Base64. So is everything about an address further in, which has known gaps.

**No nested host is named from text that dot segments remove.** In `/https://bank.example/../evil.example`, the `..` removes the segment that holds bank.example. So no host is named for that address or for any inside it, however it and the dots are spelled. This holds in the paths of nested addresses too.
- It's proved that a segment counts as removed exactly when it's a dot segment or the later ones climb out of it, and that no address is laid out if any of its host counts as removed.
- Recognizing dot segments is only tested. So is following the removed text into the pieces, their layers and the addresses inside them.

**Each click takes off one layer, of one kind.**
- It's proved that a click takes at most one layer off its piece, and none off any other. It does take one if the piece is in a path, a fragment or a query, and is still percent encoded or has been found to be a layer of another kind. This leaves out a piece that already shows an address, a v3 link's query, and a damaged wrapper, off which nothing comes. Putting back restores one layer, and closing restores them all. Both close the pieces inside that one, and leave all others alone.
- It's proved that each peeled piece has one plate. Its first layer is the piece without its tabs and line breaks, or else the wrapped text, and each later layer is one decoding of the one before. Base64 comes off only text that has no `%`. A Proofpoint layer comes off first, and decodes its own escapes and no percent escape.
- It's proved that a nested address is read from its plate's last layer, and that the tree and the report have the pasted address, the plates' addresses and no others. One with no scheme or slashes keeps the rule on punctuation under "Layers", for its host as it's written.
- It's only tested which tokens hide a link in Base64, which byte a v2 escape stands for, how long each run of stars is, and what the kinds are called.
- It's only tested which layers count as addresses, and so that honest links open. A valid http or https address is proved to open unless an at sign, a dot segment or a damaged wrapper puts it in doubt, but the claims would let every piece be doubted.

**A layer is read as Proofpoint's only if the address that holds it has one of its three hosts.**
- This is proved for the pasted address and each nested one. It's also proved that a v3 layer is decoded only if its stars use up its bytes exactly, and that a wrapper that's found to be damaged gives no address. Once a v3 wrapper is found, no piece of that address's query can be peeled.
- Finding a wrapper's piece, text and bytes is only tested, and so that any wrapper opens at all. The function that reads v3 is proved to refuse text unless it has `__;` just once, but it's only tested that such a wrapper is then called damaged, and that a v3 link's query pieces get no tag and aren't counted.

**Repeated parameters keep their order.**
- It's proved that the query is cut at every `&`, into pieces in the order written. Every position of a name is found, in rising order, and the plates are in the order of their pieces.
- Reading the names, and the values that the note lists, is only tested.

**A link by itself is read whole, and one that's picked out of a message gets the same host, parts and layers.** A link here is just what "Messages", below, says it is, which may be only the start of what the sender wrote.
- It's proved that a paste is read whole exactly when it has no link or isn't a message. So an address with no white space or `<` inside it is never searched, and nor is a peeled layer.
- It's proved that a link that's picked out is the only one in the text, begins and ends where those rules say, and is laid out from its own text alone. A second link is reported exactly when there is one, and a lone link is picked out unless an at sign follows it as those rules say. In both of those cases no host is named.
- It's only tested which first words have another scheme, and that a picked link isn't searched again when it's pasted by itself.

**Text that isn't an address has no user name, host or port,** unless a link is picked out of it. What stands in their place is one piece, labeled "text", and gets no note about a user name. An address that's merely broken keeps its labels.
- It's proved that no piece of such text is colored as a user name, password, host or port.
- It's only tested which texts aren't addresses, and that their parameters can still be peeled.

**A paste or a drop replaces the whole link and closes what was peeled,** anywhere in the window, wherever the caret is and whatever is selected. White space alone changes nothing, and nor does a drop with no text, such as a file.
- It's proved that the paste handler passes on exactly the pasted text, unless that's blank.
- It's only tested that a drop is taken in the same way, that the text then replaces the old link and its layers, and that the browser doesn't also put it into the field.

**A link can't write its own sentences into the report.** Whatever the report takes from a link, even an app's scheme, is between backticks, and a backtick in it is written `‹U+0060›`. A port is given as a plain number.
- All of this is only tested.

**Nothing that's pasted or dropped is ever opened, sent, saved or made clickable.**
- The compiler checks that the page's code can't use the network, navigation, links or storage, which package.stet denies it.
- It's only tested, by test/drops.mjs, that the browser doesn't open a drop by itself.

Three scripts compare the built page with Chromium's own parser:
- test/against_chromium.mjs compares the host and port of 6,000 awkward links, and of some hundreds in messages.
- test/peel_against_chromium.mjs peels over a thousand nested links, a click at a time. It checks that what Chromium takes for a user name is never shown as a host, and that a host in a path is named just when Chromium keeps it there.
- test/encodings_against_chromium.mjs compares hosts and dot segments for some hundreds of links in Base64 and in Proofpoint's wrappers.

## The other rules, and the limits

### Limits that could make the page name a wrong host

The page can't see redirects. A nested address is only somewhere that the outer host might send you, and a link with no warning isn't thereby safe.

These limits are about what you paste:
- Only the words of a rich-text link are read, and not its target.
- A link that's wrapped over lines has to be pasted by itself. In a message it ends at the first line break, which may be before its real host.
- A closing quote in a message may cut a host short. `see https://bank.example”.evil.example/` names bank.example.
- White space in a message ends a link that has a path, so an address inside it may be cut short. `see https://t.example/?u=https://bank.example @evil.example` names bank.example for `u`. So does a quote in place of that space, if the at sign is spelled some other way than `@` or `%40`, such as `%2540`.
- In a message, a final `..` isn't part of the link, so it removes no host from the path.
- A link with no scheme may be taken for a message. `t.example/?q=see https://b.example` names b.example.
- A Windows share is read as a web address. `\\evil.example@80\share` names 0.0.0.80.
- A defanged link's real host is given only in a note, and `hxxps[://]` isn't recognized.

These limits are about nested addresses:
- A named parameter is taken to end at its `&` if the next at sign is in another one's value, since nearly every site cuts there. So `?next=https://a.example&email=ann@b.example` names a.example, and `?u=https://bank.example&x=@evil.example` names bank.example. The plate and the report add a remark, and the tree doesn't.
- An at sign that an encoder has left alone in a nested path doesn't hide the host. `?u=https%3A%2F%2Fbank.example%2F@evil.example` names bank.example, which is right once it's decoded.
- Peeling an address also decodes those inside it, and the page can miss that this has moved a host. `?u=https://t.example/%68ttps://bank.example%3F@evil.example` names bank.example.
- A `/` in Base64 ends a path segment, so only the start of such a link is shown, and its host may be cut short.
- A v3 link's fragment can be peeled even if its wrapper is damaged, so a host may be named from it.

Browsers also differ on odd hosts. The page names some international ones that Chromium refuses, such as those with a misplaced joiner, or with letters of both directions in one label. It calls a host broken if it has a space, or an international label of over 63 characters, which Chromium may still parse.

### Addresses and tricks that the page misses

- Only the four kinds of layer below are peeled. So an address isn't spotted in JSON, even if that's in Base64, or in any other encoding, such as one that's compressed or encrypted.
- An address isn't spotted in Google's `/amp/s/`, Yahoo's `/RU=`, or Base64 of `//host` or with a final line break.
- An address that follows other text in a layer isn't spotted, as in `?v=1.2;next=https%3A%2F%2Fb.example`, or the fallback link of an Android app link.
- A parameter's name isn't searched for an address, so none is spotted in `?//b.example/?q=1` or `?https%3A%2F%2Fb.example=`.
- The "Address inside" tag looks eight layers ahead, or any number once it comes to Base64. You can peel deeper.
- The list of look-alike letters is short, and the warning about a familiar name misses `www.bank.co.uk.evil.example`.

### Pasting and typing

- Text with no scheme is read as an address bar would read it. Spaces, brackets or quotes round a link are shown as ignored.
- A link can't be pasted in two halves. Typing edits the link that's there and closes what was peeled, and the browser then turns its carriage returns into line feeds.
- Tabs and line breaks stay in the colored pieces, but are dropped before a piece is peeled, as a browser drops them.
- The page can stop the browser from opening a dropped link only once its script has loaded.

### Messages

A paste is searched as a message if it isn't a web address as it stands. It's also searched if it has white space or `<` inside it and a link begins anywhere after that, unless its first word has a scheme other than http or https. So `Link: https://a.example` is taken for a link to an app. The first word ends at that white space or `<`. Spaces, brackets or quotes that are ignored round an address aren't inside it, and a message that begins with its only link is all taken for that link.

- The link begins at the first `http://` or `https://`, in any case, that comes straight after white space, `<`, `(`, `[`, `"` or `“`. So one that comes straight after `=` or `'` isn't counted. White space is Unicode's, which includes line breaks and no-break spaces.
- It ends before the next white space, `<`, `>`, `"` or `”`, or with the text. One that begins after `[` ends before `]` at the latest. Any run of `.,;:!?)` at its end is left out.
- The text round it is shown as ignored, and the summary and the report say that it was picked out. The notes are about the link alone, so an invisible character in that text gets its sign, but no warning.
- If another link begins in the same way, even inside the first or the same link again, no host is named. All of the text is shown as ignored, and the page asks for one link at a time. An http or https address at the start of the message counts as a link, however its slashes are spelled. So `https://t.example/?u=` with `https://b.example` on the next line counts as two.
- A link isn't picked out if an at sign or `%40` follows it in the same word. Nor is it if it has no path, query or fragment, and an at sign follows it, however far on, before any `/`, `\`, `?` or `#`. A click on `https://bank.example @evil.example/` contacts evil.example, and nothing tells that from an honest `https://a.example or ann@b.example`. So no host is named, all of the text is shown as ignored, and the page asks for the link by itself.

### Layers

There are four kinds of layer, and each takes one click, at any depth.

- **Percent encoding** turns each `%` with two hex digits into that byte. A `+` is left as it is.
- **Base64** is peeled in a parameter's value, a path segment or a piece of the fragment, once its percent encoding is off. All of it has to be Base64, with `+/` or `-_` and with or without padding, after any leading `a1`, which Bing adds. It has to decode to UTF-8 text that begins with `http://` or `https://`, in any case, or would after more percent or Base64 layers. Padding doesn't make such a piece a parameter's name.
- **Proofpoint v2** is peeled in a parameter `u` that holds no `%`, where the path is `/v2/url`. Each `_` becomes `/`, and each `-` with two hex digits becomes that byte. A `u` with none of those escapes is an ordinary parameter.
- **Proofpoint v3** is peeled where the path begins `/v3/__`. The path from `/__` is one piece, which opens all the text up to `__;`, even if that's in the query. Each `*` stands for the next of the bytes that are in Base64 between `__;` and `!`, and `**` with a letter, a digit, `-` or `_` for a run of 2 to 65. Two stars before any other character are two single stars.

Peeling stops at an address, and goes on in that address's own pieces. A layer with no scheme and no leading slashes is an address only if its host has no ASCII punctuation but `.`, `-` and `_`, and isn't followed by `://`. Otherwise it's just decoded text. That goes for the host both as it's written and as a browser reads it, so one that still holds a `%` takes another click.

### Proofpoint's wrappers

- Proofpoint's three hosts are urldefense.com, urldefense.us and urldefense.proofpoint.com. They count under any scheme or port and however they're spelled, even with a final dot, but their subdomains don't. Its paths count only as they're written, so `/x/../v2/url` doesn't.
- A v3 wrapper is damaged if `__;` is missing or repeated, if `!` is missing, or if the bytes can't be read or aren't used up exactly. So another v3 link inside it, with its `__;` unescaped, damages it. A `__;` in the fragment is ignored.
- Whether or not it's damaged, a v3 link's own query pieces keep their color, but can't be peeled, get no tag and aren't counted as wrapped up.

### Why a nested host isn't named

The plate and the summary give the first of these three reasons that applies.

1. **The wrapper is cut short or damaged,** as described above.
2. **Dot segments remove the host.**
   - A nested address is read with a layer off, so an encoded slash in its path then counts as a slash. The host is lost if dot segments remove it either from that address as it's shown, or from what the outer path leaves of it. Those that leave its segment in place change nothing.
   - It's also lost if they remove any of a Base64 layer over it. If they remove a v3 wrapper's bytes, each segment with a star counts as removed.
   - In a link to an app, a backslash after a dot segment ends it, as in Chromium. The URL Standard says otherwise.
   - The pieces stay as written, and only the note gives the path that results.
3. **The address can be read in two ways,** so neither host is named.
   - Decoding would turn a visible user name into a host, as in `#https://bank.example%2F@a.example`.
   - It would do that to an address further in, or even to a layer there that's only text. An encoded address is treated the same way if it has a visible at sign more than eight addresses in.
   - An `&` cuts the address off before an at sign, as in `?https://bank.example&x@a.example`, unless it's a named parameter as in the limits above.
   - A `/` in Base64 cuts it off, and reading on through the later path segments would bring its host section to an at sign, or leave it open after eight of them.

### The summary, the plates and the report

- The summary has the first host, which breaks only at its dots unless one label is too wide. It also has a tree of the nested hosts, with the titles of their warnings.
- A plate and the report name the kinds of layer that came off, in order. A click that opens an address that wasn't encoded names no kind.
- If a parameter's name is encoded, each listed layer shows the name, the `=` and the value. Other parameters list only the value, and Copy always takes only the value. Bytes that aren't UTF-8 are shown as �.
- The report has what you've uncovered so far. It doesn't defang what it quotes, and it leaves a character that merely looks like a backtick as it is.

## The code

The code is in site/src/. There, rules/ splits, reads and peels addresses, and rules/exposure.stet decides whether a nested host is named. notes/ and words/ put the results into sentences, bench.stet has the state, views/ draws it, and drops.stet hears what's dropped. Tests lie beside the code that they test, and page_tests/ has those that follow one subject across several views.

It uses Stet's look, icons, toasts and tree view. It leaves out data_table, since parameters are shown in place and mustn't be sorted; code_view, whose tokens can't be labeled or clicked; tooltips, since every label is always in view; and uploads, whose drop zone takes only files.
