/web/*.css  @cy
/web/       @acme/web
/docs/      @acme/web @dee
/billing/   @acme/billing
/legacy/    @acme/platform
/mobile/    @acme/web
