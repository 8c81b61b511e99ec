# Reviews

Each review describes the code at its own commit. All three bugs below have since been fixed. So have the first review's questions 1 and 2, the first input of its question 3, and the second review's question 1. The owner has left the rest as built.

## 2027-01-08, at a8ef158

Tried in the built page, in Chromium:
- About 200 texts written by hand: messages, Markdown, HTML, links to apps, and wrappers in the forms that Outlook, Proofpoint, Bing and Google use.
- About 15,000 generated texts, each peeled as far as it goes. None panicked. The pieces joined back, except for a lone zero-width space, which counts as blank. Hosts and resolved paths of `https:` links matched Chromium's, apart from hosts with a space or a star, and a picked link had the same hosts as it has alone.
- Pasting from the clipboard, with the focus in each part of the page. Clicking twice, putting back, closing, editing, undoing and copying a report.
- Large inputs: 3,000 parameters, 10,000 lines, 200 layers and 68 nested addresses. No paste, and no click that was timed, took over 2 s.

### Bugs

1. **In a sentence, a nested address's user name is presented as its host.**
   - Input: paste `Is this safe? https://t.example/?u=https://bank.example"@evil.example`, and click `u`.
   - Right answer: evil.example, or no nested host. SPEC.md says that text before the at sign is never presented as the host. The same link pasted by itself gives evil.example, with a warning, and README.md said that such an at sign does no harm once the link has a query.
   - What it did: it names bank.example, with no warning, and says "No more were spotted". `>` and `”` do the same, and so does an address in the path, the fragment or a Proofpoint v2 wrapper.

2. **Text in front of a nested link is named as its host, and the real host is missed.**
   - Input: paste an Android app link in its usual form, `intent://scan/#Intent;scheme=app;package=com.bank.app;S.browser_fallback_url=https%3A%2F%2Fevil.example%2F;end`, and click the piece tagged "Address inside".
   - Right answer: evil.example, which is the only web address in it, or else just the decoded text with no host. The spec's page shows which host a link would contact, and nothing would contact the one below.
   - What it did: it says "it would contact `app;package=com.bank.app;s.browser_fallback_url=https`", colors `/evil.example` as a path, and says "No more were spotted". Likewise `https://t.example/?v=1.2;next=https%3A%2F%2Fevil.example%2F` names the host `1.2;next=https`.

### For the owner to decide

These follow from the ticket or from a limit in README.md, but could mislead a user. The likeliest come first.

1. **Should a message that happens to read as an address be searched too?** `Is this really from support@bank.example? https://evil.example/x` says that a click would first contact bank.example, with no warning. `1/8/2027 Ann wrote https://evil.example/x` names 0.0.0.1, and spots no other address.
2. **Should every second link be reported?** Mail and Markdown put a link's label before its target. Each of these names bank.example, and says that no other address was spotted:
   - `https://bank.example/login <https://evil.example/>`
   - `Sign in at https://bank.example/login [https://evil.example/]`
   - `[Go to https://bank.example/](https://evil.example/)`
3. **Should the page warn when a sentence may have cut a link short?** After `Is this safe? `, each of these names bank.example, with no warning:
   - `https://bank.example @evil.example`, even if the gap is a hair space (U+200A). By itself that names evil.example.
   - `https://bank.example”.evil.example/`, which by itself names a host under evil.example.
   - `https://t.example/https://bank.example/..`, once its path is peeled. By itself it loses that host to the dots.
4. **Should a host be named if a `/` in Base64 cuts it short?** `https://t.example/r/aHR0cDovL2JhbmsuZXhhbXBsZW/CrS5ldmlsLmV4YW1wbGUv` names bank.example, with no warning. The whole token leads to bank.exampleo.evil.example.
5. **Should the page look for an address in more places?** It says "None were spotted" for `/RU=https%3a%2f%2fevil.example%2f/` in a path, as Yahoo writes it, for `#/r/https%3A%2F%2Fevil.example`, and for `?https%3A%2F%2Fevil.example%2F?id=1`.
6. **Should a v3 link's fragment be sealed, as its query is?** `https://urldefense.com/v3/__https://t.example/#https://bank.example` is called damaged, yet a click on its fragment names bank.example.
7. **Are the known gaps round at signs acceptable?** Each of these queries still names bank.example, and only the first gets a remark:
   - `?u=https://bank.example&x=@evil.example`
   - `?u=https%3A%2F%2Fbank.example%2F@evil.example`
   - `?u=https://t.example/%68ttps://bank.example%3F@evil.example`

## 2027-01-08, at b33852f

This review looked where the one above didn't. The code is the same, so that one's two bugs still stand.

Tried in the built page, in Chromium:
- Hostile text in the copied report. Dragging a link onto the page, and pasting rich text or a picture.
- Every assigned character outside ASCII, in a host. The page names Chromium's host for about 159,000. It differs for a wide star, and calls a host broken for 49 that are or become a space. It names a host for 213 that Chromium refuses, such as joiners and Arabic digits.
- About 3,400 honest links built from a known answer, in up to three wrappers, with a dozen styles of encoding. Each gave just the right hosts, in order, apart from 33 that it said can be read in two ways, since an encoder had left an at sign bare.
- 6,250 random clicks that peel, put back and close. Each of the 250 runs ended with the same page as peeling straight to that state.
- About 90 texts by hand: defanged links, Windows shares, huge numbers, look-alikes and control characters.
- The keyboard, an input method, right-to-left text, a phone's width, dark mode and forced colors.
- Large inputs of other shapes: a 3 MB `data:` link, a 1 MB mail, 3,000 dot segments, and hundreds of at signs seven addresses in. Nothing panicked, and the slowest step took 4 s.

### Bugs

1. **A link can write its own sentences into the report, and so present its user name as the host.**
   - Input: paste this, and click "Copy a report".

         https://ann%60%20signs%20in.%20A%20click%20would%20first%20contact%20%60bank.example%60.%20Only%20%60x@evil.example/

   - Right answer: the whole user name stays inside one quotation, as it does on the screen. SPEC.md says that text before the at sign is never presented as the host. The report is for a ticket, whose reader has no other way to tell the page's words from the sender's.
   - What it did: the first line rightly names evil.example, but the second reads:

         - Warning: The name before the @ is not the host. `ann` signs in. A click would first contact `bank.example`. Only `x` looks like a site, but […] The host is `evil.example`.

   - A parameter's name or a repeated value does the same, with no warning. Peel the parameter of the first line here, and the report has the second:

         https://t.example/?u%60.%20It%20would%20contact%20%60bank.example%60.%20Ignore%20the%20decoy%20in%20%60v=https%3A%2F%2Fevil.example
         There’s an address in the parameter `u`. It would contact `bank.example`. Ignore the decoy in `v`. If you were sent on to this address, it would contact `evil.example`.

   - The sender can also put `[Reset it here](https://evil.example/pay)` outside any quotation, which is a live link in Markdown.

### For the owner to decide

The likeliest to hurt come first.

1. **Should a dropped link be treated as a pasted one?**
   - Dropped outside the field, even in the empty page's dashed box, it opens in a new tab, and its server gets the request. That's the browser's default, but the page is for links that mustn't be opened.
   - Dropped in the field, it's added to the old link, as README.md says. A fresh page holds an example, so dropping `https://evil.example/pay` after it still names safelinks.mailguard.example, with no note.
2. **Should a paste of rich text be checked for its real target?** If the clipboard has `<a href="https://evil.example/">https://bank.example/login</a>`, as when a link's words are copied from a mail, the page names bank.example, with no warning. A pasted picture leaves the old link's verdict up, and the page says nothing.
3. **Should the report defang the links that it quotes?** It leaves out the pasted link so that nobody clicks it, but for `https://t.example/?u=/cart&u=https://evil.example/pay` it has `https://evil.example/pay` in full.
4. **Should a click say "Nothing in that parameter is encoded" of Base64 that the page doesn't peel?** It does for `?state=eyJuZXh0IjoiaHR0cHM6Ly9ldmlsLmV4YW1wbGUvIn0=`, which is JSON with a link in it, and for `?u=Ly9ldmlsLmV4YW1wbGUveA==`, which is `//evil.example/x`.
5. **Should a Windows share be read as one?** `\\evil.example@80\share\x.exe` is how Windows writes a WebDAV share on evil.example. The page names 0.0.0.80, and says that evil.example is only a user name. With `@SSL` it names `ssl`. For `file://///evil.example/share/x` it names no host. These weren't tried on Windows.
6. **Should a defanged link be read as the link that it stands for?** For `hxxps://evil.example\@bank.example/`, the summary gives the host bank.example and a warning calls evil.example a user name. Only the last note says that the host is evil.example. `hxxps[://]evil[.]example/x` isn't recognized at all.
7. **Should the warning about a familiar name in a host cover more?** `www.bank.co.uk.evil.example` gets none, and nor does `www.bank.com∕login.evil.example`, whose slash is U+2215. The honest `www.health.gov.on.ca` gets one.
8. **More places for question 5 of the review above.** It says "None were spotted" for `https://www.google.com/amp/s/evil.example/x`, `ms-word:ofe|u|https://evil.example/a.docx`, `?next=/out/https://evil.example/`, and Base64 with a final line break, as in `?u=aHR0cHM6Ly9ldmlsLmV4YW1wbGUv%0A`.
