# Successor

A spare part catalog that follows a discontinued number through replacements, sets and adapters to what a customer can order for their machine today. It's a web page with no server, written in Stet. Stet's pages are experimental, and this one has only been tried in Chromium.

    stet run --watch    # serves it at http://127.0.0.1:8080, and needs Node 22.15 or later
    stet prove          # proves the claims
    stet test           # runs the tests, some of which need Chromium. --scripts times Spare and the forms
    stet release        # writes site/dist, for a host that answers every path with index.html

## Using it

It opens on a sample catalog of made-up garden machines.

- **Look up.** Choose a machine, and type a number or click one in its manual. You get a list to copy or print, the chain that led there, and a map of the links that weren't taken. If there's no answer, it says why. Try 41-2207 on the GT-12, and then on the RM-30.
- **Quotes** adds up the lists for a whole repair on one machine. Press "Add to quote" on a part's screen, or type or paste rows into a quote.
- **Parts, Links and Machines** are for editors. A link works one way, works both ways, splits a part into a set or needs an adapter, and can be limited to some machines. Its form says what saving or deleting it would change. "Paste prices", under Parts, takes a supplier's whole price list.
- **Discontinue.** Pick parts, paste a list, or tick them under Parts. Before anything changes, you see the machines that would be left without an answer, and the orders that would change. Then spare the parts that they need, or accept the loss. Spare goes through the batch in order, and leaves in it each part that can go along with those before it.
- **File** downloads the catalog, opens another or starts an empty one. The catalog is kept only in this browser. Undo goes back 50 changes, until the page is reloaded or another tab saves. If the browser has no room for a change, the tab keeps it, and warns until it's saved or lost. Download has it meanwhile.

## Parts with no price

The page can't tell free from unpriced, so **$0.00 always counts as no price,** and no part can be quoted as free. Such a part stays on its list or order, with its quantity, and says "No price". It says so under Parts and in a price list's preview too. Every total that has it is marked incomplete, wherever it's shown, copied or printed, one-line lists and the list of quotes included. That changes no answer or ranking, and takes no line off an order. A file may still leave a price out.

## Undo

Undo and Redo only ever change the catalog, and their notices name the change. **If this tab's latest change was to a quote, Undo asks first,** on any screen. It says that it won't touch the quote, and names the change that it would take back. After Cancel it asks again, until the catalog is changed, which an Undo or a Redo does too. A change that's refused, or that leaves everything as it was, doesn't count. Redo never asks.

## A link's form

For saving and for deleting, the form names **each number in a manual whose first list would change,** with its machine and both lists. The first list is the one that Look up shows first, and gaining or losing an answer is a change too. The same parts by another chain aren't, and nor is a list that's too large to show both before and after. The form also names each quote and line that would come off an order. An account of more than eight is folded behind its count. None of this needs a tick or blocks the edit. A tab that missed another's save shows the account for the catalog that it knows, and still saves.

## When links disagree

The stricter link wins on the machines that both apply to, whichever was entered first. Both stay in the catalog. A dead end names the stricter one, and the map marks the other as ruled out.

- **A With adapter link from X to Y** rules out any One way or Both ways link from X to Y. It rules out a set from X that has Y too, unless the set has enough of that adapter for every Y. If there are several such links, any one of their adapters will do, but not a mixture.
- **A One way link from X to Y** rules out any One way or Both ways link from Y to X, and a set from Y that's just one X. It does that even if it's ruled out itself, so two opposite One way links rule each other out.

Each new part in a set is checked by itself, so two different parts that need the same adapter may share it, with no warning. A With adapter link is never ruled out.

### Runs of swaps

A *swap* gives one piece for one: a One way link, a Both ways link, or a set of a single piece.

- **A swap from X is also ruled out if further swaps lead on from it to a part that X may not take by a straight swap,** whether that part is on sale or not.
- Those further swaps go only through discontinued parts, and never back through X. Each applies to the machine, and isn't ruled out by the two rules above.
- Only that first swap is ruled out, but wherever X comes in a chain. The parts in between keep their own answers.
- Previews, the tick and Spare go by the same rule, so discontinuing a part in between can cost a machine its answer.

**This can turn away a sound way that begins with the same swap.** Say that A leads to B, B leads to both C and E, and A needs an adapter to take C. Once B is discontinued, A no longer gets E. An editor can mend that with a straight link from A to E.

### Other ways round

A way round through a larger set or a With adapter link stays on offer, since the extra pieces may be what makes it fit. Its list gets a warning to check the fit when its chain leads from X to Y, by one link or many, and on that machine:

- a One way link leads from Y to X; or
- a With adapter link leads from X to Y, and the chain below that X hasn't enough of any one such adapter for every Y there. A part counts even if it's replaced further down. One that's on another branch of the list doesn't.

The warning names both parts, and any adapters. It's on the screen, in the copied list and on the printout, for whichever way is chosen, and changes no answer or ranking. Wherever such a list is given in one line, it's marked "Check the fit": under Machines, in a batch's preview, in a link's form, on the buttons for ways and in a quote.

## Quotes

A quote has a name, one machine and its lines. A line is a quoted number, a quantity and the list that it was given.

- **A row** is a number, or a quantity and a number, as in `3 x 41-2207`, with x or × between spaces. The quantity is plain digits, and 1 or more. A row that's wholly a catalog number, however it's punctuated, is that part. Each gets the way that Look up shows first. Blank rows are skipped, and any other row stays as an unknown line. It's never taken for a near miss.
- **The same number with the same list joins its line,** also when a way is picked or updated. Lists are compared for one of the number, so a new quantity keeps the way. A change that would make a line's quantity too large for 64 bits is refused whole.
- **The order** has each part once, in order of first appearance, with the exact sum, at today's prices. Lines never share an adapter, and each part says how many of it are "Needed to make it fit". Each warning to check the fit names its line.
- **A line is on the order** while its list is among the ways that Look up offers for its number on the quote's machine, even if it's no longer the best.
- **Otherwise it's out of date,** if the number has an answer. It shows its old list beside today's best, and is left off until a way is picked. So is a line that had no answer, or was unknown, and now has one. "Update all" gives each such line its best way.
- **A line can't be supplied** if it's unknown, has no answer or is too large to list, or if the machine has been deleted. A line whose own list is too large at its quantity isn't out of date, so "Update all" leaves it alone.
- **A line that's left off keeps its list,** and comes back by itself when that's offered again. Meanwhile the total is marked incomplete, in the list of quotes too. Changing the machine goes by the same rules.
- **A batch's preview** names each quote and line that it would take off an order. That needs no tick, and Spare ignores it. A quote never blocks an edit.
- **A part number stays whole** in a quote's lists and notes, on the screen and on paper, unless it's too long for a line. Copied text has nothing added for that.
- **Quotes are kept in this browser,** apart from the catalog, its file and its Undo. Deleting a quote asks first, and removing a line doesn't. If the browser has no room for a change, the tab keeps it, and warns until it's saved or lost. A change to something that another tab has just changed is refused.

## The supplier's price list

- **A row** is a number and then its price, with spaces or a tab between. The last word is the price, and the rest is the number, however it's punctuated. Blank rows are ignored.
- **A price** is in dollars, from 0 to 999,999,999.99, with at most two decimals. It may have a `$` in front, and commas between all of its thousands. `.70` and `17.` are read as the part form reads them. `24,50`, `0,500`, `8.750` and `+1` can't be read.
- **Nor can a price that has a sign anywhere between it and its number's last letter or digit,** as in `90-0820 ¢ 70`. The signs are a plus, a minus or dash, a percent sign, and any currency sign but `$`. So a dash that's meant as a separator is refused too. A sign that ends the catalog's own number doesn't count, if it's written as the catalog has it: `K7+ 9.00` prices K7+, and `K7 + 9.00` is skipped. `NLA` may follow a dash. A signed row is skipped as one whose price can't be read, even if its number is unknown too.
- **`NLA`,** in capitals or not, takes a part off sale, and leaves its last price. It does nothing to a part that's already discontinued. Such a part takes a new price, and stays discontinued.
- **A row is skipped** if its number isn't in the catalog or its price can't be read. It never makes a new part, or becomes a near miss.
- **If rows for one part disagree, they're all skipped.** `NLA` disagrees with any price, even for a discontinued part. A row whose price can't be read disagrees with nothing, so the part's other rows still count.
- **The preview** has each part that would change, with its old price and what it gets, and each skipped row, with the reason. If nothing would change, there's nothing to apply.
- **The parts that would go off sale are a batch, and get a batch's preview:** the machines that would be left without an answer, the orders that would change, at the list's prices, and the lines that would come off a quote. A loss needs the same tick, but only the machines that are affected are shown. There's no Spare, so to keep a part on sale, take its row out.
- **The whole list is one change,** which one Undo takes back. It's refused whole if another tab has just changed one of the parts that it would change.

## Typing a number

In a batch or a manual, Enter treats a whole number as a paste does: that very part is added, or it's named as left out. A near miss, such as one wrong digit or an O for a 0, is only added by a click or with the arrow keys. Enter on a name, or on a piece of a number that isn't itself in the catalog, adds the first match. In an empty field it adds nothing.

Leaving the field enters what's in it, as a paste does. The Discontinue button is the exception, and only takes the parts that are already in the batch.

## When the saved catalog can't be read

It may be the editor's only copy, so the page shows a warning and refuses every change. A new tab shows the sample, and one that was open keeps the last catalog that it could read. File downloads the unreadable text as it is. Opening a file, starting empty or restoring the sample replaces it, after a warning, and Undo can't take that back. If the browser has room, the last text that was replaced can still be downloaded afterward. No quote can be changed meanwhile, since it would get its lists from the wrong catalog.

Saved quotes that can't be read get the same care. The page warns, and refuses every change to a quote. Under Quotes, the text can be downloaded as it is, or given up after a warning. The catalog can still be edited.

## What's proved

These hold for every catalog, unless the browser runs out of memory or stack. They're about what the page works out. What it then draws, copies or prints is only tested, and so is the figure of every total. What makes a chain sound is written out in [promises.stet](site/src/rules/promises.stet), which shares no function with the search.

**A number's answer, and each other way that's offered beside it.** The proofs go as far as `all_orders`, which gives the lists that a part's screen draws.

- A One way link is never followed in reverse. Nor is a set or an adapter link.
- Quantities multiply exactly through sets, and the list to order is the exact sum of the chain's ends.
- A chain that follows a With adapter link never omits its adapter. If that's discontinued too, it's followed like any other part.
- A chain is offered for a machine only if every link in it applies to that machine.
- If a With adapter link leads from an old part to a new one on a machine, no plain link between them is followed there, and no set from the old part that has the new one without enough of an adapter for it. Two different new parts in a set may count the same adapter.
- If a One way link leads from one part to another on a machine, no link there swaps the newer part straight back for just one of the older.
- No run of swaps anywhere in a chain, however long, leads from X to Y if, on that machine, a One way link leads from Y to X or a With adapter link from X to Y. A chain with a larger set or an adapter in it still can. If that reverses the One way link or is short of the adapter, it gets the warning below.
- Every part on a list to order is on sale.
- No chain comes back to the number that it starts from, and no two ways have the same list.
- The search ends, and misses no answer. A number is only said to have none if no chain serves it that keeps these rules and has no link that's ruled out.
- The search's own answer comes first, and each of the number's links that begins such a chain gives one of the ways. A list is only left out if it's too large: the chain that the search picked for it has over 500 entries, or its quantities add up to more than 64 bits can hold.

**The warning about a way round.** The links that a chain is found to go round are exactly those described under "Other ways round", and the mark "Check the fit" is due just when there are any. The proofs go as far as `links_gone_round` and `needs_fit_check`. The other warning, for a number that a machine never had, is only tested.

**Totals.** A list's total is worked out as complete just when each of its parts costs more than $0.00. So is a quote's, if no line is left off as well. The proofs go as far as `list_total` and `Tally.total`.

**Changes.** The proofs go as far as `changed`, which the store calls for every edit.

- The losses that are worked out for a batch are exactly the numbers in each manual that have an answer now and would have none. The machines that are named are exactly those that have such a loss. An answer that's too large to list still counts as an answer.
- A batch is refused unless each of its losses is among the ones that the editor accepted. If they all are, just its parts go off sale, and no name, price, link or manual changes.
- Saving a part, a link or a machine never takes a part off sale. Deleting a part is refused while a link or a manual has it.
- Opening a file can cost a machine an answer too, with a warning and no tick. Every such loss in today's manuals is found, even on a machine that the file lacks.
- The orders that are worked out for a link's form include each number in a manual that would gain an answer, lose one or have another first list, and each list that's given is the one that Look up shows first. That leaves out a number whose own answer is too large to list both before and after, where a change in its other ways is only tested. This proof goes as far as `reorders`.

The compiler checks that only five functions save anything. Three make a change to the catalog, Undo and Redo. The other two change a quote, and replace quotes that can't be read. What those five do is only tested.

**A price list.** Reading one price, finding one number's part, and applying the rows are each proved. What joins them is only tested: splitting the text into rows and words, and giving each row its own part and its own price.

- A price that's read has exactly its word's digits, with the point in the same place, so it's never rounded. Which words count as a price or as `NLA` is only tested, and that includes refusing `24,50`, `-1` and a sign that stands apart from its price.
- A number is only taken for a part whose own is the same, apart from case and punctuation. What counts as those, and that such a part is always found, is only tested.
- The skipped rows are exactly those that have no part, can't be read, or disagree with another that can. The reason that each is given is only tested.
- A row that isn't skipped gives its part exactly the row's price, and puts nothing on or off sale. If it says `NLA`, the part is off sale at its last price.
- No other part changes, none is made or deleted, and no name, link or manual changes. The parts that are worked out for the preview are exactly those that would change.
- A list is made whole if each of its losses is among the ones that the editor accepted, and each part that it changes is still as it was shown. Otherwise it's refused whole.

**Quotes.** The proofs go as far as `tally`, which gives the order that a quote draws, and `changed_book`, which the store calls for every edit.

- A line is on the order just when its machine exists and Look up offers its list for its number and quantity. What it adds is exactly its own list times its quantity, and all of that is on sale. Finding which part its number names is only tested.
- The order's quantities are exactly the sum of the lines on it, and every other line is listed as left off.
- What an out-of-date line is offered as today's best is the way that Look up shows first.
- The lines that are worked out for a batch's preview or a link's form are exactly those that are on an order now and wouldn't be.
- A new name or machine changes no line, and no edit changes another quote.
- An edit takes nothing from the lines that it isn't about, and adds no list but those that it brings. What becomes of the line that you edit is only tested, such as that picking a way or "Update all" keeps its quantity.
- Lines that are added to a quote are added exactly, however they join. That a new quote from "Add to quote" starts with its line is only tested.

## What's checked as it runs

A form, a file and the saved catalog all pass the checks in [checks.stet](site/src/rules/checks.stet), such as that a link names real parts and that no two numbers are alike. Quantities and prices are checked as they're entered or read. Saved quotes are checked as they're read.

That what's left of a batch after Spare costs no manual an answer is checked on every call, by the proved search. So is the order of parts that lets the search along a run of swaps stop early. If either check failed, the page would report an error in place of a wrong result.

## What's only tested

- All that the page draws or copies, and that its controls pass the right machine, quantity and accepted losses to the rules.
- Which chain wins: the shortest, and then the earliest link. The answer and the other ways are compared with a search of every chain, on generated catalogs.
- In the preview, the orders that change and the numbers outside a manual that lose their answers. These, and which numbers count as ones that a machine never had, are compared with that search too.
- That a link's form names no order that stays the same. Its orders are compared with that search, and all that it draws with what Machines and a quote show once the change is made.
- That a part is only spared if a machine needs it. Spare's choice is compared with previewing each part in turn.
- That Spare takes about as long as a preview. A script times both outside the browser, with 2,000 parts, 25 machines and a batch of 200, on seven shapes of catalog.
- That a link's note types as quickly as a part's name, and that its form takes no longer than a batch's preview. A script times them in Chromium, with 10,000 parts and 100 machines.
- That a chain of over 500 entries is refused.
- The words of each warning about a way round, which are compared with a plain reading of the chain.
- That each screen, copy and printout says "No price" and marks an incomplete total.
- Prices and totals, the marks on adapters, finding a mistyped number, the reasons for a dead end, and the map.
- That a printout has the machine, every line with its adapters, the total, the chain and the warnings to check that it fits. It's read back under the print styles at A4's width, with chains up to the limit of 500 entries. Past 15 links, a chain is drawn as a flat list. The browser's print dialog and its page breaks aren't tested.
- That Enter never adds a near miss. It's compared with pasting, on four spellings of each number in the sample, and tried on short pieces with characters that look alike.
- That a form saves what was entered, that the checks refuse what they should, and that the catalog reads back after any run of accepted edits.
- Saving, the warning when that fails, Undo, two tabs at once, a tab that missed another's save, and that no edit is saved over a catalog that can't be read.
- In a quote: reading rows, the list that a row, a pick or "Add to quote" gives, the order that the parts come in, the counts of adapters, the total and the warnings. So is whether a line that's left off is out of date or can't be supplied, and why. Lines and orders are compared with the search of every chain too.
- That no part number in a quote is split, which is measured in Chromium at a phone's width and under the print styles.
- When Undo asks, and what it and Redo name. Drawn sessions are compared with a plain list of versions.
- That one Undo takes back a whole price list, and that its preview finds the same losses as applying it does.
- That a fair edit of a quote is accepted, and that quotes get the same care as the catalog over failed saves, two tabs and text that can't be read.

## Other rules

- **A machine is left without an answer** when any number in its manual loses its last one. Later numbers that would lose theirs are listed too, but need no tick. Nor does an answer that becomes too large to list.
- **Deleting a link only warns, and deleting a machine doesn't ask.** Undo brings either back.
- **Unfinished work isn't kept.** A reload empties the batch, a pasted price list and any rows that haven't been added, and Escape closes a half-filled form without asking.
- **A part that's on sale is its own answer.** Otherwise the chain whose longest branch is shortest wins, and then the earliest link. The number's other links are offered beside it, if they lead to an order without coming back to it. Ways that have the same list are shown once, by the chain that wins among them. One that's too large to list is left out.
- **A number that a machine never had** still gets its answer, with a warning to check that it fits. That includes one which its manual only leads to by a link that's ruled out.
- **Case and punctuation don't tell numbers apart,** so 41-2207 and 412207 can't both exist, and nor can M15 and M1.5. A number may have a semicolon, but a pasted list splits it there. A file or a saved catalog that has both Ö1 and ö1 still opens, but a form won't add the second. A number or a model code can't be changed, and a part can only be deleted when no link or manual has it.
- **"Not listed" tiles are folded away** on a part's screen when there are more than five, except the chosen machine's.
- **The map's key** says "Not for" a machine of a link that's for other machines, and of all that lies beyond one. Any other link that's ruled out, or lies beyond one that is, has a key of its own.
- **A number with very many rival links,** such as 1,500, is slow.
- **A link's form searches every manual** when it's opened, and at each change to its parts, kind or machines, but not to its note. With 10,000 parts and 100 machines that takes about 1.5 s, and unfolding 40,000 orders about 12 s. A number that has several links, and whose own answer is too large to list, may add a search of its own.
- **A long quote takes a search for each line.** With 2,000 parts, one of 200 lines opens in under 2 s, and 100 quotes of 10 lines add about 1.2 s to a batch's preview. Lines whose chains are too long to list are far slower, in the list of quotes too.
- **A price list's preview draws every row.** With 2,000 parts and 25 machines, 500 prices take about 0.3 s, or 3 s if some say `NLA`. A list of 10,000 rows takes about 5 s.
- **A quote knows its machine by its code,** so it goes with any new machine that has a deleted one's code. "Add to quote" is only there when a list is shown, and a number with no answer can be typed into the quote.
- **Anyone who opens the page can edit** their own copy. Prices are in dollars.

## What it doesn't warn of

[REVIEWS.md](REVIEWS.md) has an example of each.

- **A price list's row can reach another part,** since punctuation doesn't count. `AB 100 2`, which is AB-100-2 with no price, makes AB-100 cost $2.00.
- **A correction that can't be read loses to the row that it corrects.** It's only named as skipped.
- **Deleting a machine is final after a reload,** and a link that was only for it is left for no machine.
- **A machine's newest part can go off sale with no tick,** if the manual's own number is still on sale.
- **Two One way links in a row don't forbid the way back.** With A to B to C, a Both ways link still gives A for a discontinued C.
- **The warning about a number that was left out** of a manual or a batch goes with the next entry, and the field's status for screen readers may call it added.
- **A batch calls a mistyped number "not on sale",** as it does one that's discontinued.
- **In a quote's row, a column of quantities can join the number.** `2`, a tab and `12-0451` is 212-0451, if the catalog has that.
- **Under Parts, a new search drops the ticks,** and a number is only found with its punctuation.
- **An adapter that comes in a set** isn't marked "Needed to make it fit".
- **A page break can split a row** of a printed order.

## The code

site/src/rules has the rules, with no state or views. Read links, promises, conflicts, runs, guide, chain, order, ways, cautions, impact, reorders, sparing, offers, signs, price_list and changes, in that order, and then quote, supply, tally, rows, quote_edits and quote_book. The longer lemmas are in its proofs/. plain.tests has the search of every chain. store.stet has the saved catalog, quote_store.stet has the quotes, and screens/, forms/ and views/ draw the page.

It uses Stet's look, icons, data_table, combobox, dialog, toasts, uploads, zoomable and undo. It leaves out:

- tree_view, for the chain. That's for opening and selecting rows, and a chain has to show whole, on paper too, with each link's words between its parts.
- data_table, for the list to order, a quote's lines, and the lines in a batch's preview or a link's form. Paging or filtering those could hide an adapter, a loss or a line that's left off. A price list's two tables use it, with all their rows on one page.
- tabs, for choosing a machine. The tiles wrap into a grid, and on a part's screen none may be chosen yet.
