// Reminders, as a ballot's page shows them.
import test_tabs { BrowserTab, css, open_tab }
import server/scenarios { checkpoint, start, wait }
import ./closing
import ./helpers/accounts { lead, sign_in_by_form, signed_in }
import ./helpers/journals { before_rolls, play_on_old_data }
import ./helpers/samples { by_size }
import ./main { play }
import ./reminders { emails_to, everyone, lena_opens, mailed, reminding, vote }

fn line_in(tab: BrowserTab) -> Text { tab.texts(css("#reminder")).join("") }

fn has_no_reminders(tab: BrowserTab) -> Bool {
  tab.count(css("#facts")) == 1 and not tab.screen().lower_ascii().contains("reminder")
}

test "the lead sees that a reminder was sent, and how many are still to vote"
    with scenarios, test_tabs {
  play(() => {
    tab = lena_opens().open_tab("/ballots/1")
    vote(["ann", "lena"])
    since = checkpoint()
    expect line_in(tab) == ""
    tab.click("Send a reminder")
    expect line_in(tab) == "Reminder sent now · 3 still to vote"
    expect mailed(since) == ["admin", "bo", "cy"]

    vote(["bo"])
    wait(2h)
    expect line_in(tab) == "Reminder sent 2 hours ago · 2 still to vote"
    expect line_in(signed_in("admin").open_tab("/ballots/1")) == line_in(tab)
    tab.click("Send a reminder")
    expect tab.has_text(css("body"), "Another is allowed from 2 March 2027 at 09:00")

    vote(["admin", "cy"])
    wait(15s)
    expect line_in(tab) == "Reminder sent 2 hours ago · 0 still to vote"
    expect not tab.is_visible("Send a reminder") and tab.is_visible("Close the ballot…")
  })
}

test "a ballot by size has a number for each sheet, and the button until both are cast"
    with scenarios, test_tabs {
  play(() => {
    tab = lena_opens(by_size()).open_tab("/ballots/1")
    vote(everyone, :text)
    vote(["ann", "bo"], :display)
    wait(15s)
    tab.click("Send a reminder")
    expect line_in(tab) == "Reminder sent now · Text: 0 still to vote · Display: 3 still to vote"
    vote(["admin", "cy", "lena"], :display)
    wait(15s)
    expect not tab.is_visible("Send a reminder")
  })
}

test "an email's link leads to the ballot, after signing in" with scenarios, test_tabs {
  play(() => {
    (lena, since) = (lena_opens(), checkpoint())
    lena.send(reminding())
    expect mailed(since) == everyone
    link = copy emails_to("bo", since)[0].lines()[3]
    tab = open_tab(link.strip_prefix("https://app.example") else never)
    sign_in_by_form(tab, "bo", "a-password")
    expect tab.texts(css("h1")) == ["How far should the o overshoot?"]
  })
}

test "nobody else sees anything of reminders, and nor does the lead after closing"
    with scenarios, test_tabs {
  play(() => {
    lena = lena_opens()
    lena.send(reminding())
    for other in [signed_in("ann"), lead("Max")] {
      expect has_no_reminders(other.open_tab("/ballots/1"))
    }

    lena.send(Server.closing.close(1))
    expect has_no_reminders(lena.open_tab("/ballots/1"))
  })
}

test "a ballot from before there were rolls has no button" with scenarios, test_tabs {
  play_on_old_data(before_rolls, () => {
    tab = signed_in("lena").open_tab("/ballots/3")
    expect has_no_reminders(tab) and tab.is_visible("Close the ballot…")
  })
}

test "a site that can't send email says so, and that isn't a reminder" with scenarios, test_tabs {
  play(() => {
    tab = lena_opens().open_tab("/ballots/1")
    start(["SMTP="])
    since = checkpoint()
    tab.click("Send a reminder")
    expect tab.is_visible("This site can't send email yet.") and line_in(tab) == ""

    wait(1m)
    start(["SMTP={scenarios.mail_relay_address("smtp")}"])
    expect mailed(since) == []
    tab.click("Send a reminder")
    expect mailed(since) == everyone and line_in(tab) == "Reminder sent now · 5 still to vote"
  })
}

test "a reminder whose reply is lost is sent once, and isn't refused" with scenarios, test_tabs {
  play(() => {
    (tab, since) = (lena_opens().open_tab("/ballots/1"), checkpoint())
    tab.set_network(:lost_reply(1))
    tab.click("Send a reminder")
    expect mailed(since) == everyone and line_in(tab) == "Reminder sent now · 5 still to vote"
    expect not tab.screen().contains("Another is allowed")
  })
}
