Company   | Old name   | New name      | When                        | Example tickets
Larkspur  | Email      | Collaboration |                             | My inbox stopped syncing; Emails to a client keep bouncing
Larkspur  | Calendars  | Collaboration |                             | Meeting invites arrive an hour off; I can't see my team's calendar
Larkspur  | Hardware   | Apple Bench   | the laptop is a Mac         | My laptop won't charge; Three keys have stopped working
Larkspur  | Hardware   | Endpoint      | the laptop runs Windows     | My laptop won't charge; Three keys have stopped working
Larkspur  | Network    | Remote Access | they're working from home   | The network keeps dropping; Every site is timing out
Larkspur  | Network    | Connectivity  | otherwise                   | The network keeps dropping; Every site is timing out
Larkspur  | Accounts   | Identity      |                             | I'm locked out of my account; A new starter needs an account
Larkspur  | Security   | Workplace     |                             | My security badge won't open the door; I've lost my security pass
Larkspur  | Phishing   | Security      |                             | I clicked a link in a phishing test; Is this invoice a scam?
Larkspur  | Atlas      | Knowledge Hub |                             |
Tidewater | Messaging  | Collaboration |                             | My chat messages won't send; A channel has vanished
Tidewater | Desktop    | Apple Bench   | the computer is a Mac       | My computer won't start; The screen keeps flickering
Tidewater | Desktop    | Endpoint      | otherwise                   | My computer won't start; The screen keeps flickering
Tidewater | Wi-Fi      | Connectivity  |                             | No Wi-Fi on the third floor; The guest Wi-Fi won't connect
Tidewater | Cabling    | Connectivity  |                             | The cable at my desk is dead; We need two more wall sockets
Tidewater | Passwords  | Identity      |                             | I've forgotten my password; My reset link has expired
Tidewater | Accounts   | Finance Apps  |                             | The month-end accounts won't export; The ledger is read-only
Tidewater | Workplace  | Knowledge Hub |                             | The Workplace intranet is down; I can't edit our intranet page
Tidewater | Antivirus  | Security      |                             | A virus warning keeps popping up; The scan quarantined my file
Tidewater | Atlas      | Sales Apps    |                             |
Tidewater | Phones     | Endpoint      |                             | My desk phone has no dial tone
Tidewater | Phones     | Collaboration |                             | Voicemail won't play
Both      | Printers   | Workplace     |                             | The printer has jammed again; We're out of toner
Both      | Payroll    | Payroll       |                             | My payslip won't open
