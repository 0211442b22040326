// The package's laws. They follow from the claims on Subscriptions, and name the harm that those
// rule out. Generic code is only proved for the types that the package gives it, so the laws also
// make each call. The package's users can't import this module.

part laws/any_call, laws/between_calls, laws/ending, laws/messages, laws/server, laws/timeouts

import ./subscriptions { Action, Answer, Command, Subscriptions, Update }
