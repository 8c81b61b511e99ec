// Makes awkward links, for the scripts in test/.
const webStarts = ["https://", "https://", "http://", "HTTP:", "https:/", "https:\\\\", " ht\ntps:/\t//"];
const appStarts = ["ftp://", "WSS:", "ssh://", "my.app://"];
const scraps = [
  ..."bank.example a.example a B - _ . . @ @ @ : / \\ ? # & = [ ] % ; ..".split(" "),
  ...":80 :0443 :65536 1 09 017 0x7f 256 3232235777 [::1] [::FFFF:1.2.3.4] [1:0:0:2:0:0:0:3]".split(" "),
  ..."%40 %2F %2e %41 %25 %C3%BC %FF xn--mnchen-3ya ü ß İ Σ ς а 例 💩 ⓐ Ａ 。 ＠ ／ ℀ ⒈".split(" "),
  ...["\n", "\t", "\u0001", "\u007f", "\u00ad", "\u0301", "\u200b", "\u202e"],
];

// The same links are tried on every run.
let seed = 1;
export const below = (limit) => (seed = (seed * 48271) % 2147483647) % limit;
export const pick = (choices) => choices[below(choices.length)];
const makeRest = () => Array.from({ length: 1 + below(6) }, () => pick(scraps)).join("");
export const makeLink = () => pick(webStarts) + makeRest();
export const makeAppLink = () => pick(appStarts) + makeRest();
