# Reviews

## 2027-01-09, at 7449043
I called `expand` from a throwaway program, with and without cutting and numbering. I tried the edges
of the rules on numbers, hyphens, entries and definitions, and prose in Markdown and in capitals.
20,000 random calls with odd Unicode, and one call for each of 40,000 characters, gave no panic.
Reversing the names and the pairs in the random calls changed no label. With 465 KB of prose, 100,000
names took 17 seconds, or 82 when run together and cut. I found no bug in numbering or in cutting.

### Bugs
Each of these headings is called complete. The glossary is empty unless it's given.

1. **A definition is ignored if it starts with a word such as "on" or "per", and a guess wins.**
   - Input: `otd_pct`, with the prose "We track on-time delivery (OTD). The order total discount is a
     percent."
   - Right: "On time delivery percent". OTD is the initials of the words before it, and README.md
     ranks what the prose defines above every other guess. NOTES.md says that initials may count
     such a word. Only a comment and inner/forms.tests say that they can't start with one.
   - Got: "Order total discount percent", and the defined words aren't even an alternative. With
     "overall time delivery (OTD)" the definition wins.
   - Likewise, `pci` is "Producer cost index" with "Per capita income (PCI) is adjusted by the
     producer cost index." One that ends in such a word, as "check in (CI)" does, is ignored too.

2. **`ids` isn't known as the plural of `id`, so an unrelated word takes its place.**
   - Input: `order_ids`, with the prose "Each order includes the IDs of its items.", with or without
     the entry `id` = "ID". The prose "Each order includes a date." does it too.
   - Right: "Order ids" or "Order IDs". `id` is one of the package's common words, and README.md
     counts their plurals as whole words, which beat any guess. README.md does warn that a guess can
     be wrong, but here the name was already plain, and it's a very usual one.
   - Got: "Order includes". With "We keep ideas", `ids` is "ideas".

3. **In prose that's all capitals, a word with 'S is lost.**
   - Input: `cust_nm`, with the prose "THE CUSTOMER'S NAME IS KEPT. CUSTODY IS NOTED."
   - Right: "Customer name", as it is for the same prose in ordinary case. NOTES.md says that
     capitals don't rule a word out if the prose has no lower case.
   - Got: "Custody name", and "customer" isn't an alternative.

4. **Some fenced blocks are read as prose.**
   - Input: `cust_addr`, with the prose
     `"The customer address is kept.\n\n~~~\nselect cust, addr from t\n~~~\n"`.
   - Right: "Customer address", as it is with a fence of three backticks. NOTES.md says that nothing
     in a fenced block is taken for a word, and Markdown has both kinds of fence.
   - Got: "Cust addr". The same happens if three backticks open the block and four close it, which
     Markdown allows.

### For the owner to decide
These follow README.md or NOTES.md, but could mislead someone who reads the headings.
- **A defined plural becomes its singular.** With "customs (CUST)" and "news (NW)" in the prose,
  `cust_duty` is "Custom duty" and `nw_id` is "New id". Both are called complete, and the evidence
  says that the singular was defined. Should a definition keep its own spelling?
- **Capitals that spell a common word are lowered.** `US_sales`, `IT_cost` and `WHO_code` are "Us
  sales", "It cost" and "Who code", and are called complete. `vitamin_A` is "Vitamin a" beside
  "Vitamin B".
- **A heading's capital can change a unit.** `µg_per_l` is "Μg per l", with a Greek capital that
  looks just like the M of "Mg per l", the heading of `mg_per_l`. Numbering takes them as different.
- **An invisible character is a symbol.** A CSV file's first name often starts with a byte order
  mark (U+FEFF). With entries for `cust` and `no`, such a `cust_no` is "customer number", with the
  mark and no capital, and isn't numbered beside "Customer number".
- **A point or a minus right after a letter is dropped.** `p.05` is "P 05", like `p05`, and
  `delta-.5` is "Delta .5".
- **Links and indented code supply words.** With "See https://example.com/cust/addr" in the prose,
  `cust_addr` is "Cust addr" and is called complete, even if the prose has "customer address".
- **Numbers go by sorted order,** which is the open question in NOTES.md. `total` listed before
  `TOTAL` gives "Total (2)" and then "Total".
