<svg xmlns="http://www.w3.org/2000/svg" width="640" height="640" fill="#dfe6ff">
  <circle cx="334" cy="157" r="0.9" opacity="0.25"/>
  <circle cx="77" cy="551" r="0.6" opacity="0.55"/>
  <circle cx="599" cy="62" r="1" opacity="0.4"/>
  <circle cx="41" cy="91" r="0.9" opacity="0.8"/>
  <circle cx="74" cy="249" r="0.6" opacity="0.8"/>
  <circle cx="63" cy="582" r="0.6" opacity="0.4"/>
  <circle cx="599" cy="66" r="1" opacity="0.8"/>
  <circle cx="53" cy="229" r="0.6" opacity="0.4"/>
  <circle cx="299" cy="432" r="0.7" opacity="0.25"/>
  <circle cx="587" cy="318" r="1" opacity="0.4"/>
  <circle cx="108" cy="598" r="1" opacity="0.4"/>
  <circle cx="384" cy="102" r="1" opacity="0.25"/>
  <circle cx="580" cy="64" r="1" opacity="0.4"/>
  <circle cx="511" cy="547" r="0.9" opacity="0.55"/>
  <circle cx="479" cy="602" r="0.9" opacity="0.55"/>
  <circle cx="309" cy="257" r="0.7" opacity="0.4"/>
  <circle cx="86" cy="591" r="0.8" opacity="0.8"/>
  <circle cx="354" cy="462" r="0.8" opacity="0.25"/>
  <circle cx="123" cy="527" r="0.9" opacity="0.4"/>
  <circle cx="353" cy="158" r="0.9" opacity="0.8"/>
  <circle cx="43" cy="82" r="1" opacity="0.55"/>
  <circle cx="351" cy="361" r="1" opacity="0.8"/>
  <circle cx="596" cy="470" r="0.6" opacity="0.25"/>
  <circle cx="279" cy="488" r="1.4" opacity="0.25"/>
  <circle cx="65" cy="320" r="1.4" opacity="0.8"/>
  <circle cx="294" cy="398" r="1.4" opacity="0.55"/>
  <circle cx="26" cy="475" r="0.8" opacity="0.4"/>
  <circle cx="628" cy="122" r="0.9" opacity="0.25"/>
  <circle cx="226" cy="297" r="0.7" opacity="0.4"/>
  <circle cx="410" cy="403" r="0.9" opacity="0.25"/>
  <circle cx="173" cy="462" r="0.9" opacity="0.55"/>
  <circle cx="143" cy="443" r="1" opacity="0.55"/>
  <circle cx="428" cy="370" r="1.4" opacity="0.8"/>
  <circle cx="239" cy="157" r="0.6" opacity="0.4"/>
  <circle cx="157" cy="240" r="1.4" opacity="0.4"/>
  <circle cx="15" cy="499" r="1" opacity="0.4"/>
  <circle cx="272" cy="291" r="0.6" opacity="0.4"/>
  <circle cx="432" cy="550" r="0.8" opacity="0.55"/>
  <circle cx="131" cy="530" r="1" opacity="0.25"/>
  <circle cx="470" cy="575" r="0.9" opacity="0.8"/>
  <circle cx="411" cy="406" r="0.6" opacity="0.8"/>
  <circle cx="413" cy="66" r="0.7" opacity="0.25"/>
  <circle cx="216" cy="454" r="0.7" opacity="0.25"/>
  <circle cx="351" cy="618" r="0.6" opacity="0.25"/>
  <circle cx="3" cy="583" r="0.7" opacity="0.25"/>
  <circle cx="375" cy="631" r="0.6" opacity="0.25"/>
  <circle cx="215" cy="631" r="0.9" opacity="0.4"/>
  <circle cx="261" cy="358" r="1" opacity="0.55"/>
  <circle cx="488" cy="128" r="0.6" opacity="0.8"/>
  <circle cx="480" cy="494" r="0.9" opacity="0.55"/>
  <circle cx="90" cy="150" r="0.6" opacity="0.55"/>
  <circle cx="274" cy="493" r="1.4" opacity="0.4"/>
  <circle cx="531" cy="26" r="0.7" opacity="0.55"/>
  <circle cx="153" cy="559" r="0.6" opacity="0.55"/>
  <circle cx="96" cy="270" r="1" opacity="0.55"/>
  <circle cx="174" cy="367" r="0.7" opacity="0.55"/>
</svg>
