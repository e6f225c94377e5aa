// The tabs below the map.
import widgets/tabs
import ./condition_list { ConditionList }
import ./proposal_sheet { ProposalSheet }
import ./saving_list { SavingList }
import ./shortlist_table { ShortlistTable }
import ./work_list { WorkList }

table Topic | label: Str {
  proposal  | "Proposal"
  condition | "Condition"
  savings   | "Ways to save"
  work_list | "Work list"
  shortlist | "Shortlist"
}

pub view Details() {
  var topic = Topic.proposal

  <div class="details">
    <tabs.Tabs
      id="details"
      aria-label="Details"
      items={Topic.all}
      selected={@topic}
      on.select={@topic = value}
    >
      view label(tab) { {tab.label} }
    </tabs.Tabs>
    <tabs.Panel id="details">
      match @topic {
        :proposal => <ProposalSheet/>
        :condition => <ConditionList/>
        :savings => <SavingList/>
        :work_list => <WorkList/>
        :shortlist => <ShortlistTable/>
      }
    </tabs.Panel>
    // The browser can print at any moment, and the other tabs aren't for the airline to see.
    if @topic != :proposal { <div class="on-paper"><ProposalSheet/></div> }
  </div>
}
