// Tells an offline checker exactly which issued permits have been revoked.

pub module
