# Reviews

## 2027-01-09, at 7449043
I called `expand` from a throwaway program, with and without cutting and numbering. I tried the edges
of the rules on numbers, hyphens, entries and definitions, and prose in Markdown and in capitals.
20,000 random calls with odd Unicode, and one call for each of 40,000 characters, gave no panic.
Reversing the names and the pairs in the random calls changed no label. With 465 KB of prose, 100,000
names took 17 seconds, or 82 when run together and cut. I found no bug in numbering or in cutting.

### Bugs
Each of these headings is called complete. The glossary is empty unless it's given.

1. **A definition is ignored if it starts with a word such as "on" or "per", and a guess wins.**
   - Input: `otd_pct`, with the prose "We track on-time delivery (OTD). The order total discount is a
     percent."
   - Right: "On time delivery percent". OTD is the initials of the words before it, and README.md
     ranks what the prose defines above every other guess. NOTES.md says that initials may count
     such a word. Only a comment and inner/forms.tests say that they can't start with one.
   - Got: "Order total discount percent", and the defined words aren't even an alternative. With
     "overall time delivery (OTD)" the definition wins.
   - Likewise, `pci` is "Producer cost index" with "Per capita income (PCI) is adjusted by the
     producer cost index." One that ends in such a word, as "check in (CI)" does, is ignored too.

2. **`ids` isn't known as the plural of `id`, so an unrelated word takes its place.**
   - Input: `order_ids`, with the prose "Each order includes the IDs of its items.", with or without
     the entry `id` = "ID". The prose "Each order includes a date." does it too.
   - Right: "Order ids" or "Order IDs". `id` is one of the package's common words, and README.md
     counts their plurals as whole words, which beat any guess. README.md does warn that a guess can
     be wrong, but here the name was already plain, and it's a very usual one.
   - Got: "Order includes". With "We keep ideas", `ids` is "ideas".

3. **In prose that's all capitals, a word with 'S is lost.**
   - Input: `cust_nm`, with the prose "THE CUSTOMER'S NAME IS KEPT. CUSTODY IS NOTED."
   - Right: "Customer name", as it is for the same prose in ordinary case. NOTES.md says that
     capitals don't rule a word out if the prose has no lower case.
   - Got: "Custody name", and "customer" isn't an alternative.

4. **Some fenced blocks are read as prose.**
   - Input: `cust_addr`, with the prose
     `"The customer address is kept.\n\n~~~\nselect cust, addr from t\n~~~\n"`.
   - Right: "Customer address", as it is with a fence of three backticks. NOTES.md says that nothing
     in a fenced block is taken for a word, and Markdown has both kinds of fence.
   - Got: "Cust addr". The same happens if three backticks open the block and four close it, which
     Markdown allows.

### For the owner to decide
These follow README.md or NOTES.md, but could mislead someone who reads the headings.
- **A defined plural becomes its singular.** With "customs (CUST)" and "news (NW)" in the prose,
  `cust_duty` is "Custom duty" and `nw_id` is "New id". Both are called complete, and the evidence
  says that the singular was defined. Should a definition keep its own spelling?
- **Capitals that spell a common word are lowered.** `US_sales`, `IT_cost` and `WHO_code` are "Us
  sales", "It cost" and "Who code", and are called complete. `vitamin_A` is "Vitamin a" beside
  "Vitamin B".
- **A heading's capital can change a unit.** `µg_per_l` is "Μg per l", with a Greek capital that
  looks just like the M of "Mg per l", the heading of `mg_per_l`. Numbering takes them as different.
- **An invisible character is a symbol.** A CSV file's first name often starts with a byte order
  mark (U+FEFF). With entries for `cust` and `no`, such a `cust_no` is "customer number", with the
  mark and no capital, and isn't numbered beside "Customer number".
- **A point or a minus right after a letter is dropped.** `p.05` is "P 05", like `p05`, and
  `delta-.5` is "Delta .5".
- **Links and indented code supply words.** With "See https://example.com/cust/addr" in the prose,
  `cust_addr` is "Cust addr" and is called complete, even if the prose has "customer address".
- **Numbers go by sorted order,** which is the open question in NOTES.md. `total` listed before
  `TOTAL` gives "Total (2)" and then "Total".

## 2027-01-09, a second review, at 52f9976
The code is as it was, so the four bugs above still stand. I looked at plurals, the words that no
guess uses, entries that nearly collide, definitions as people write them, and large glossaries. I
also passed 39,000 real identifiers with 2 MB of their documentation, which gave no panic. In 400
samples of those, half with cutting, no label's words changed with names in capitals, CRLF, a byte
order mark before the prose, decomposed accents, repeated names and pairs, or `max_alternatives: 0`.

### Bugs
The glossary is empty unless it's given.

1. **A name that's cut off before a last s spoils other names' headings, with false evidence.**
   - Input: `stat_cd` and `ship_statu` (a name cut to ten characters), with the prose "The status
     code is kept."
   - Right: "Status code", as it is without `ship_statu`. The prose has those very words, and
     "statu" is no word. README.md warns that such a piece is itself left as written, but not that it
     replaces the real word in other names.
   - Got: "Statu code", called complete. The evidence says that "statu" is "used 1 time in the prose"
     and is beside "code" there, and "status" isn't an alternative.
   - Likewise, `diag_cd` beside `p_diagnosi` is "Diagnosi code" with "The diagnosis code is kept.",
     and `ln_typ` beside `focal_len` is "Len type" with "The lens type is kept."

2. **Words such as "from", "after" and "other" are never guessed, so an unrelated word wins.**
   - Input: `frm_dt`, with the prose "The from date is on the form."
   - Right: "From date", or at worst `frm` left as written. `frm` is both words without their vowels,
     and it's "from" that the prose has beside "date". NOTES.md's list of what isn't taken for a word
     doesn't have these. Only a line on cutting hints at it, and only for "from".
   - Got: "Form date", called complete, and "from" isn't an alternative.
   - Likewise, `aft_tax_amt` is "Aircraft tax amount", called complete, with "The after tax amount is
     kept for each aircraft." `oth_inc` is "Oth income" beside `other_income`. It's also "Oth income",
     and called complete, with "Other (oth) income is kept.", which defines it by a prefix.

3. **Time grows with the square of a glossary whose meanings start alike.**
   - Input: a survey's codebook. The names are `V0` to `V99999`, and each has an entry that's "Number
     of" and three common words. The prose, of 3.8 MB, lists them, in lines such as "V0: Number of
     agency client dog."
   - Right: a few seconds. Each name has just one meaning, so there's nothing to choose. It takes 1.2
     seconds without the prose, 0.7 without the glossary, and 5.5 if the first words vary.
   - Got: 116 seconds. 50,000 names took 21, and 25,000 took 5.

4. **A definition in capitals ties with its own singular.**
   - Input: `po_no`, with the prose `"PURCHASE ORDERS (PO)\n\nA purchase order (PO) is kept."`.
   - Right: "Purchase order no", as it is if the title is "Purchase orders (PO)". NOTES.md says that
     words in capitals can be part of a definition, and that a plural counts toward its singular.
   - Got: "Po no", not complete, with "purchase order" and "purchase orders" at 7 points each.

5. **A name is no evidence for a meaning that has a number.**
   - Input: `t1_capital` and `tier_1_ratio`, with the entries `t1` = "tier 1" and `t1` = "type 1".
   - Right: "Tier 1 capital". README.md gives 3 points where a name spells a reading out, and this
     name has all of the meaning, as NOTES.md asks. With "a" for the 1 in the meanings and in that
     name, it does get them.
   - Got: "T1 capital", with both meanings at 0 points.

### For the owner to decide
These follow README.md or NOTES.md, or fall between their rules. The first matters most.
- **A minus after a digit is dropped, in an entry too.** With `HER2-` = "HER2 negative" and `HER2+` =
  "HER2 positive", `HER2_status` is "HER2 negative status", and is called complete. With no entries,
  `CD4-_count` and `CD4_count` are both "CD 4 count". A minus before a bracket goes too, so
  `rating(AA-)` is "Rating(AA )". And an entry `t-1` = "lag 1" covers `price_t1`.
- **One mention in the prose brings back "Status created date".** That's `status_cd` beside
  `created_date`, with "The created date is set once.", and it's called complete. Neither the name
  nor the sentence is enough alone, and nothing has those words beside "status".
- **Emphasis or quotation marks undo a definition.** `**purchase order** (PO)`,
  `purchase order (**PO**)`, `purchase order ("PO")` and `purchase orders (POs)` define nothing, so
  `po_no` is "Post office no" if the prose has "post office" twice. "The amount (amt.) of an order."
  makes `ord_amt` "Order amt", though it's "Order amount" without the "(amt.)". All are called
  complete.
- **An entry can still swallow a word.** With `ValId` = "value ID", which has no separator,
  `is_valid` is "Is value ID". With `ac_id` = "account ID", `uric_acid` is "Uric account ID", even if
  the prose has "uric acid".
- **Some words of the prose are missed.** A last y is no vowel, so `sky_cover` is "Skyline cover"
  with "The sky cover is seen at the skyline." A word after an apostrophe is lost, so "L'adresse du
  client." doesn't supply "adresse".
- **Meanings that differ only in case are rivals.** With `cust` = "customer" and `CUST` = "Customer",
  as two merged glossaries might have, `cust_no` is "Cust no".
