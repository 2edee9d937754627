<svg xmlns="http://www.w3.org/2000/svg" width="240" height="240">
  <path stroke="#4d7399" stroke-opacity=".5" stroke-linecap="round"
    d="M20 12v14M74 48v12M131 8v15M196 36v13M43 102v15M108 121v12M166 93v14M224 138v15M12 181v12M83 199v15M148 176v13M203 214v12"/>
</svg>
