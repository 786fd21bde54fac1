// Every tie on record.
import ../../src/account
import ../../src/ties
import ./declare_form { DeclareButton }
import ./layout { PageLayout }
import ./request_list { WaitingRequests }
import ./tie_table { TieTable }

view TiesScreen() at "/ties" in PageLayout {
  live register = await Server.ties.register()
  live me = await Server.account.me()

  <title>"Ties"</title>
  <header>
    <hgroup>
      <h1>"Who got what"</h1>
      <p>
        "Every gift and job that members have declared. A tie isn't a fault, and declaring it is what keeps the ratings honest."
      </p>
    </hgroup>
    <a class="button" href="/log">"Moderators' log"</a>
    if @me is not none { <DeclareButton class="primary"/> }
  </header>
  if @me?.is_moderator == true { <WaitingRequests/> }
  <TieTable ties={@register} scope={:whole_club}/>
}
