# Reviews

## 2027-01-09, of 4d0e0f1
I ran the built server with a real mail relay on the loopback address, and its page in Chromium. I found three bugs, all on the page, and none in the prices, trades, balances or sealed offers.

### Bugs, worst first
1. **An upload's refusal is lost if the officer moves on while it's being sent.**
   - *Input:* Tern (PD 340) holds 1,000 kg of cod. On a slow line, an officer chooses a file with the rows `A1,04/01/2027,PD 340,Cod,400` and `A2,04/01/2027,PD 999,Cod,100`, and clicks Fleet before the answer has come. I used 400 ms of latency, and also a file of 601 rows, one of them bad, sent at 4 and 16 kB a second.
   - *Right answer:* The officer is told that nothing was saved, and can find the row to correct. NOTES.md says that "each such row is listed", and the screen has just said "A file is recorded as soon as you choose it". A file with the wrong headings, sent in the same way, does leave its message on the Fleet screen.
   - *What it did:* It showed the refusal for 0.4 s at most, and in one run not at all, and then went to Fleet with no message. Back on the upload screen there was no trace of the file, just as after a good one. Tern still held 1,000 kg, so the office would believe that a week's landings count while the boats can still lease that quota out.
2. **A statement's search says "No results" for words that are on the statement.**
   - *Input:* Give Tern 1,000 kg with the reason "This year's allowance", and have it lease some out in round 2. Record 530 kg on note A1, and void that with the reason "Misread". Search its statement for `allowance`, `Voided`, `Misread`, `Leased`, `round 2` or the landing's date, `4 Jan`.
   - *Right answer:* The lines that show those words. Searching for `A1`, which is in the same column, finds its lines, and nothing says that the rest is left out.
   - *What it did:* "No results" each time. An officer who checks in this way would conclude that the allowance hasn't been given, or that nothing was voided. Under Results, `Canceled` likewise finds no canceled round.
3. **Sorted by date with the oldest first, a statement lists one upload's landings backwards.**
   - *Input:* Tern holds 1,000 kg. Upload its landings A1 of 100 kg, A2 of 200 kg and A3 of 900 kg, dated 4, 5 and 6 January, in one file. Under My quota, click Date once.
   - *Right answer:* +1,000, −100, −200 and −900 kg, with balances of 1,000 kg, 900 kg, 700 kg and 200 kg owed. NOTES.md says that a statement lists each species' changes in the order that they happened.
   - *What it did:* +1,000, −900, −200 and −100 kg, with balances of 1,000 kg, 200 kg owed, 700 kg and 900 kg. So it ends on 900 kg for a boat that owes 200 kg. The usual order, with the newest first, is right.

### For the owner to decide
I saw each of these happen. Most are as README.md or NOTES.md describes, but could hurt someone.
- **The count of boats isn't the number that were emailed,** which the ticket asked for. A boat that offers to take on 1 kg at £0.01 is counted and gets no email, whatever it owes. This is NOTES.md's open question.
- **The page says that a reminder was sent even when no mail can go.** With SITE_URL missing, an invitation was refused with "This site can't send email yet.", but a reminder was accepted for 150 boats. Nobody got it until the server was restarted with that setting. Nor is an officer told of an address that the relay refuses, or of a reminder that's dropped because its owner was disabled meanwhile. The office would think that it needn't ring round.
- **A late reminder can invite offers in a round that's over.** After the relay had been down for four days, an owner got "Round 1 is open for Cod", though that round had closed. The mail saying that it was over never came, since that's given up after three days, which NOTES.md doesn't say.
- **An owner can be reminded twice,** though the ticket says never. Killing the server halfway through 150 reminders sent two of them again, with the same Message-ID. So did a relay that took one and then hung up without answering. An orderly restart repeated none, and no restart lost one.
- **A landing counts twice if its note is spelled another way.** `00123` and `123`, with the other four values the same, were both recorded, and a spreadsheet may drop such zeros as it saves. So were `SN 7` with one space, two spaces and a no-break space.
- **A landing's date isn't checked against today's.** `04/01/2072` and `04/01/0027` were recorded, and the second is shown as "4 Jan 27", which looks right.
- **The server's log says which account made an offer, and when,** and the relay's records show which debtors had made no offer to take on. So no officer should be able to read either.

### Tried, with no bug found
- 150 random weeks of offers with many ties, landings, allowances, racing reminders, years' ends and kills, against a model of my own. Every price, weight, balance and list of owners reminded agreed.
- Reminders with odd species' names, and with up to half of 120 addresses refused or deferred, which held up no others. A relay that hung on two addresses did hold others up, for at least 50 s in later rounds.
- Files with stray quotes, mixed line ends, a second row of headings or 5,000 bad rows, and the same request sent twice.
- Watching a visitor's live connection while offers were made, Back after signing out, an officer re-inviting an admin or an owner, and joining with an invited officer's address.
- Weights and prices typed in ten ways, another time zone, a phone's width, and a closed round's chart, sums and spreadsheet.

## 2027-01-09, a second review, of d47aac4
The program is the same as in the review above, so its three bugs are still there. I looked where it didn't, with the built server and Chromium. I found one small bug, which is like its second, and none in the prices, trades, balances or sealed offers.

### Bugs
1. **The search of a closed round's "Every offer" table says "No results" for words that are in it.**
   - *Input:* Tern offers to lease out 300 kg at £9.50 and Skua 1,000 kg at £2.00. Petrel offers to take on 1,200 kg at £10.25 and 50 kg at £100.00. Close the round. As an officer, search that table for `Pays`, or for `£9.50`.
   - *Right answer:* Petrel's two rows, which say "Pays £11,400.00" and "Pays £475.00", or Tern's, whose limit is shown as "£9.50". The office collects the money from this table, and `Take on`, `1,200` and `9.50` do find their rows.
   - *What it did:* It found no row either time. Nor did `Receives`, in another round that had traded.

### For the owner to decide
I saw each of these happen. They follow NOTES.md and the tickets, but could hurt someone.
- **A landing that's recorded after its year has ended is owed in full.** Skua held 1,000 kg when cod's year was ended. A landing of 800 kg dated 30 December was then uploaded, and Skua owed 800 kg for a catch that its quota had covered. The confirmation doesn't say to record the last landings first, and the Species screen doesn't show whether a year has already been ended.
- **A file counts twice if a species' name has been passed to another.** I uploaded `R1,04/01/2027,PD 340,Hake,400`, renamed Hake to "Hake, west", listed a new Hake, and uploaded the same file. Tern lost 400 kg of the first and owed 400 kg of the second. An office that splits a species by sea area, as the Species screen suggests, could do this.
- **Two equal lots on one sales note count as one.** Two rows of 100 kg of hake on note L1 gave 1 recorded and 1 skipped, and the officer isn't told which. With 100 kg and 120 kg the file was refused, so only that case is sure to be noticed.
- **A round settles after an outage in which nobody could withdraw.** The server was down over the closing time, and Tern's owner had confirmed Withdraw before that time. The round settled as the server started, Tern leased out its 100 kg, and its owner was told "Round 1 has closed."
- **An owner who is made an officer isn't told that their offers will lapse.** The round's page lists them as before. With 500 kg offered and 300 kg held, it said that they "will be cut to what it then holds", and at closing none stood.
- **A statement can't tell two officers of the same name apart.** Each admin that ADMIN_EMAIL adds is called "Admin", and nobody can be renamed once their account is in use. After I added a second, as README.md says to when none can sign in, both admins' adjustments were signed "(Admin)".
- **The Fleet list's search doesn't match registrations as the rest of the app does.** `PD340` and `pd-340` don't find PD 340, though an upload takes either.

### Tried, with no bug found
- **Old data:** the first release's, with doubled species and registrations, an open round and one that fell due during the upgrade. I upgraded it directly, and by way of c16e73e. Going back to the first release was refused.
- **Storage:** a second server on the same folder was refused. With its log cut short, the server either refused to start or started without the lost changes, and said so in its own log.
- **A shared computer:** the browser's form history and storage, a second tab after signing out, signing out while offline, and another owner signing in after a session ended. None showed an offer, and nor did 600 first screens that the server drew for four callers at once.
- **Accounts:** two admins disabling or demoting each other at once, an officer demoted with screens open, the links of disabled and deleted invitations, ADMIN_EMAIL set to an owner's or a demoted admin's address, joining with a taken address, and a changed password.
- **Old screens:** changing, withdrawing, closing and canceling after another device had made a change, including an offer whose number had been used again.
- **Uploads:** Cancel, a lost reply, an outage, a corrected file of the same name, files that are empty, too large or not CSV, and leaving by a link, Back or Sign out while five good files were being sent.
- **The page:** numbers typed in eight locales, a closing time in the hour that clocks repeat, sorting by price and money, and the longest names and weights on a phone.
- **Size:** 400 boats with 312,000 landings and 261 rounds. The officers' largest screens took about 0.2 s, and a restart 0.7 s. With 300 owners following their statements, no adjustment took over 10 ms, and 400 offers at once took 0.2 s.

I couldn't try README.md's Dockerfile or backups, since `stet deploy` needs a tool that wasn't installed.
