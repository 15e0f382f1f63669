<?xml version="1.0" encoding="UTF-8"?>
<testsuites name="ci" tests="5" failures="1" errors="1" skipped="1">
  <testsuite name="ci" tests="5" failures="1" errors="1" skipped="1">
    <properties><property name="unfinished" value="killed"/></properties>
    <testsuite name="net" tests="4" failures="1" errors="1" skipped="1">
      <properties><property name="unfinished" value="killed"/></properties>
      <testcase name="flaky" classname="ci.net">
        <flakyFailure message="reset"><stackTrace>reset</stackTrace></flakyFailure>
      </testcase>
      <testcase name="broken" classname="ci.net">
        <failure message="1 &lt; 2">1 &lt; 2
at x</failure>
        <rerunFailure message="reset"><stackTrace>reset</stackTrace><system-out>first</system-out></rerunFailure>
        <system-out>]]&gt;&lt;/system-out&gt;\x1b</system-out>
      </testcase>
      <testcase name="absent" classname="ci.net">
        <skipped message="no IPv6">no IPv6</skipped>
      </testcase>
      <testcase name="hung" classname="ci.net">
        <error type="unfinished" message="killed">killed</error>
      </testcase>
      <system-out>listening</system-out>
    </testsuite>
    <testcase name="&lt;a href=&quot;&amp;&quot;&gt;&#9;\x00" classname="ci"/>
  </testsuite>
</testsuites>
