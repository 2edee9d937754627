<svg xmlns="http://www.w3.org/2000/svg" width="240" height="240" stroke="#fff" stroke-linecap="round">
  <path stroke-width="5" d="M20 12h0M131 28h0M43 112h0M166 93h0M83 199h0M203 214h0"/>
  <path stroke-width="3" d="M74 58h0M196 36h0M108 131h0M224 138h0M12 181h0M148 176h0"/>
</svg>
