// What a visitor sees: what the portal is for, beside the form to sign in.
import icons { Icon }
import ./sign_in { SignInForm }
import ./van_parts { AllowanceBar, Plate }

pub view Welcome() {
  <main class="welcome">
    <div class="stack">
      <Icon name={icons.van} class="logo"/>
      <h1>"Swap vans, save miles"</h1>
      <p class="muted pitch">
        "One van is heading past its allowance while another has miles to spare. "
        "Enter your readings, and we'll show you which two should trade routes."
      </p>
      <div class="example wide-only" aria-hidden="true">
        <Plate registration="VAN 1"/>
        <AllowanceBar miles_read={9_000} projected={15_400} allowance={12_000}/>
        <Plate registration="VAN 2"/>
        <AllowanceBar miles_read={4_000} projected={7_100} allowance={12_000}/>
      </div>
    </div>
    <SignInForm/>
  </main>
}
